.needs-animals { justify-items: center; padding-block: 4rem; text-align: center }
