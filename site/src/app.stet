import icons { Icon }
import site
import widgets/dialog
import widgets/shortcuts
import widgets/tabs
import widgets/toasts
import widgets/tooltips
import ./desk
import ./rules/board { Board }
import ./screen
import ./views/backup { BackupButton, Notices }
import ./views/bills_screen { BillsScreen }
import ./views/board_screen { BoardScreen }
import ./views/container_sheet { ContainerSheet }
import ./views/contracts_screen { ContractsScreen }
import ./views/dispatch_screen { DispatchScreen }
import ./views/dispute_note { BrowserCopier, Copier }
import ./views/invoices_screen { InvoicesScreen }
import ./views/parts { IconButton }
import ./words

// The built page works from any folder of a site.
const config = site.Config { base: "./" }

with Copier = BrowserCopier {}

// A container takes its invoices with it, so no part of the page deletes one without a yes.
claim before Board.remove_container(_, _) { dialog.confirm returned true }

type Command = undo | redo

view Page() {
  var listener = shortcuts.Listener()
  live commands = [
    shortcuts.Command { id: Command.undo, label: "Undo", keys: "mod+z" },
    shortcuts.Command { id: Command.redo, label: "Redo", keys: "mod+shift+z" },
  ]

  fn run(command: Command) {
    match command {
      :undo => desk.undo_change()
      :redo => desk.redo_change()
    }
  }

  <div class="app" on.keydown={if @listener.press(event, @commands) is some(id) { run(id) }}>
    <header class="masthead">
      <Icon name={icons.container} class="logo"/>
      <hgroup>
        <h1>"Container Return Cost Board"</h1>
        <p>"Mombasa ⇄ Kampala · {words.weekday_date(desk.today)}"</p>
      </hgroup>
      <tabs.Tabs
        id="screens"
        aria-label="Screens"
        items={screen.Tab.all}
        selected={screen.tab}
        on.select={screen.show(value)}
      >
        view label(tab) { {tab.label} }
      </tabs.Tabs>
      <div class="tools"><UndoButtons/><BackupButton/></div>
    </header>
    <Notices/>
    <main>
      <tabs.Panel id="screens">
        match screen.tab {
          :board => <BoardScreen/>
          :dispatch => <DispatchScreen/>
          :bills => <BillsScreen/>
          :invoices => <InvoicesScreen/>
          :contracts => <ContractsScreen/>
        }
      </tabs.Panel>
    </main>
    if screen.opened_bill is some(bill) {
      <ContainerSheet key={bill.container.id} bill={bill}/>
    }
    <dialog.ConfirmDialog/>
    <toasts.ToastList/>
    <tooltips.Tooltips/>
  </div>
}

view UndoButtons() {
  <IconButton
    icon={icons.undo}
    label="Undo the last change"
    tip="Undo"
    disabled={not desk.can_undo}
    on.click={desk.undo_change()}
  />
  <IconButton
    icon={icons.redo}
    label="Redo"
    tip="Redo"
    disabled={not desk.can_redo}
    on.click={desk.redo_change()}
  />
}
