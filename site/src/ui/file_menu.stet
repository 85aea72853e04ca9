// Opening, downloading and replacing the whole herd book.
import browser
import icons { Icon }
import uploads
import widgets/dialog
import widgets/menus
import ../herd_book { HerdBook }
import ../herd_file { Contents }
import ./commands
import ./farm
import ./navigation
import ./other_tabs { still_stands }
import ./parts { Problem }

var is_opening = false

pub view FileMenu() {
  <menus.Menu class="ghost">
    view label() { "File" <Icon name={icons.chevron_down}/> }
    <menus.MenuItem on.click={@is_opening = true}>"Open a CSV file…"</menus.MenuItem>
    <menus.MenuItem on.click={download()}>"Download as CSV"</menus.MenuItem>
    <menus.MenuItem on.click={replace_book(HerdBook.empty())}>"Start an empty herd"</menus.MenuItem>
    <menus.MenuItem on.click={replace_book(herd_file.example())}>"Load the example"</menus.MenuItem>
  </menus.Menu>
  if @is_opening { <OpenDialog/> }
}

// Says so if the herd on the screen isn't the breeder's own.
pub view ExampleNotice() {
  if farm.is_unreadable {
    <Problem
      text={
        "The herd that's saved in this browser couldn't be read, so this is the example. Open your last CSV file from the File menu."
      }
    />
  } else if farm.is_example {
    <p class="muted example">
      "This is a made-up farm. "
      <button class="link" on.click={replace_book(HerdBook.empty())}>"Start your own"</button>
    </p>
  }
}

fn download() {
  Files.download(File([herd_file.write(farm.book)], "herd-{farm.today()}.csv"))
}

fn may_replace_herd() -> Bool {
  book = copy farm.book
  animals = book.pedigree.animals.size
  if animals == 0 or farm.is_example { return still_stands(:book(book)) }
  question = "Replace your herd of {animals.with_noun("animal", "animals")}?"
  detail = "Undo can bring it back only until you leave this page. To keep it, download it first."
  agrees = await dialog.confirm(question, detail: detail, accept: "Replace", is_destructive: true)
  agrees and still_stands(:book(book))
}

action replace_book(book: HerdBook) {
  skip if running

  if not await may_replace_herd() { return }
  commands.set_book(book)
  navigation.go_to(:herd)
}

action replace_with_file(contents: Contents) {
  skip if running

  if not await may_replace_herd() { return }
  commands.open(contents)
  navigation.go_to(:herd)
}

view OpenDialog() {
  var problem: Text? = none

  action open(file: File) {
    skip if running

    text = await Files.read_text(file) else {
      @problem = "That isn't UTF-8 text. In your spreadsheet, save it as “CSV UTF-8”."
      return
    }

    contents = herd_file.parse(text, farm.today()) catch refusal {
      @problem = refusal.message
      return
    }

    @is_opening = false
    replace_with_file(contents)
  }

  <dialog.Dialog aria-label="Open a CSV file" on.close={@is_opening = false}>
    <div class="stack">
      <h2>"Open a CSV file"</h2>
      <p>
        "Its first row names the columns. It needs Tag, Sex, Sire and Dam, or Matricola, Sesso, Padre and Madre. "
        "It may also have Name, Born, Founder, Active, Doses, Planned bull, Inbreeding limit and Uncertain pairings, and the columns in which a download has its services."
      </p>
      <uploads.DropZone class="empty" on.files={for file in value { open(file) }}>
        <p>"Drop the file here, or"</p>
        <uploads.FileButton
          accept=".csv,text/csv"
          multiple={false}
          on.files={for file in value { open(file) }}
        >
          "Choose a file"
        </uploads.FileButton>
      </uploads.DropZone>
      <Problem text={@problem}/>
      <button on.click={@is_opening = false}>"Close"</button>
    </div>
  </dialog.Dialog>
}
