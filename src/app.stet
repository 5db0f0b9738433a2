// The program's state, and what the archivist can do to it. This knows nothing about the screen.
import ./page { Page }

pub type App { pub readonly page: Frozen<Page> }

pub fn App.new(take page: Page) -> App { App { page: Frozen.of(page) } }
