// Which screen is showing.
pub table Screen | label: Str {
  herd           | "Herd"
  grid           | "Mating grid"
  plan           | "Plan"
  services       | "Services"
  bloodlines     | "Bloodlines"
}

pub var screen = Screen.grid

pub fn go_to(next: Screen) { @screen = next }
