// Saves the board to a file and restores it, or replaces it with an empty one or the sample.
import browser
import icons { Icon }
import json
import time
import uploads
import widgets/dialog
import widgets/menus
import widgets/toasts
import ../desk
import ../rules/board { Board }
import ../rules/sample
import ../screen

pub view BackupButton() {
  <menus.Popover class="ghost icon" aria-label="Backup" popup_label="Backup">
    view label() { <Icon name={icons.archive}/> }
    <div class="stack">
      <p class="note">"The board is kept only in this browser, so download a copy now and then."</p>
      <button on.click={download()}>"Download a backup"</button>
      <uploads.FileButton
        accept=".json"
        multiple={false}
        on.files={for file in value { restore(file) }}
      >
        "Restore a backup"
      </uploads.FileButton>
      <button on.click={await start_over()}>"Clear the board"</button>
      <button on.click={await replace_with(sample.board(desk.today), "the sample")}>
        "Load the sample"
      </button>
      <UnreadableBoards/>
    </div>
  </menus.Popover>
}

// This is drawn afresh, and so looks again, each time that Backup is opened.
view UnreadableBoards() {
  var texts = desk.unreadable_texts()

  for at, text in @texts key at {
    <button on.click={download_unreadable(text)}>
      if @texts.size == 1 {
        "Download the unreadable board"
      } else {
        "Download unreadable board {at + 1}"
      }
    </button>
  }
}

pub view Notices() {
  if desk.is_clock_wrong {
    <p class="alert danger notice" role="alert">
      "This device's date isn't from 2000 to 2099, so the figures are wrong. Set its clock to go on."
    </p>
  }
  if desk.is_unreadable {
    <p class="alert danger notice" role="alert">
      <span>
        "The board that was saved in this browser can't be read, so this is the sample. Restore a backup if you have one. "
        <button
          class="link"
          on.click={if desk.unreadable_texts().last() is some(text) { download_unreadable(text) }}
        >
          "Download its text"
        </button>
      </span>
    </p>
  } else if desk.board.is_sample {
    <p class="notice sample">
      <span>
        "This is a made-up board. Drag a container along the road, or click its number to see its bill."
      </span>
      <button class="link" on.click={await start_over()}>"Start my own board"</button>
      <button class="link" on.click={desk.change("", board => board.is_sample = false)}>
        "Keep this one"
      </button>
    </p>
  }
}

fn download() {
  name = "container-board-{time.Date.from_day_number(desk.today)}.json"
  Files.download(File([json.encode(desk.board)], name))
}

fn download_unreadable(text: Str) {
  Files.download(File([text], "container-board-unreadable.json"))
}

action restore(file: File) {
  skip if running

  text = await Files.read_text(file)
  restored = Board.from_backup(text else "") else {
    toasts.show("That file isn't a backup of a board.", kind: :error)
    return
  }

  _ = await replace_with(restored, "the backup")
}

fn start_over() {
  if await replace_with(Board(), "an empty one") { screen.show(:contracts) }
}

// Undo doesn't outlast a reload, so this asks first.
fn replace_with(replacement: Board, what: Str) -> ignorable Bool {
  menus.close_popover()
  is_agreed = await dialog.confirm(
    "Replace the board with {what}?",
    detail: "All of its contracts, containers and invoices will go.",
    accept: "Replace",
    is_destructive: true,
  )

  is_agreed and desk.change("Replaced the board with {what}.", saved => saved = replacement)
}
