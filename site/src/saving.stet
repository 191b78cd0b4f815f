// Keeps the logbook in the browser, and the same in every tab.
//
// While saves work, the storage slot does all of that. After one fails, the slot neither hears
// other tabs nor adds to what they've saved. So until a save works again, the logbook is held in a
// backlog, which does the slot's job of keeping up with them.
import storage
import ./rules/logbook { Logbook }

const logbook_key = "logbook"

// `own` is the logbook that's played in this tab, and `stored` is the saved one that it's up to
// date with.
data Backlog { own: Logbook, stored: Logbook }

// `on.outside_change` runs when another tab has changed what's saved.
pub helper saved_logbook(on.outside_change) {
  // There's a backlog just when this tab's latest save failed.
  var backlog: Backlog? = none

  live slot = storage.slot(
    logbook_key,
    Logbook(),
    from_text: Logbook.read,
    on.outside_change: on.outside_change(),
  )

  live other_tabs = storage.watch(logbook_key, on.outside_change: hear_other_tab())

  pub live logbook = @backlog?.own else @slot.value

  pub fn change(make_change: pure fn(edit Logbook)) {
    if @backlog is none {
      @slot.change(make_change)
    } else {
      // A tab that was frozen may not have heard of another's save.
      catch_up()
      var changed = copy @logbook
      make_change(edit changed)
      @slot.set(changed)
    }

    @backlog = if @slot.has_failed {
      Backlog { own: @slot.value, stored: read_stored() }
    } else {
      none
    }
  }

  fn hear_other_tab() {
    // Without a backlog the slot hears the other tab itself, and reports it.
    if @backlog is none { return }
    on.outside_change()
    catch_up()
  }

  fn catch_up() {
    if edit @backlog is some(backlog) {
      stored = read_stored()
      backlog.own.catch_up(backlog.stored, stored)
      backlog.stored = stored
    }
  }
}

fn read_stored() -> Logbook {
  text = Storage.get(:local, logbook_key) else return Logbook()
  Logbook.read(text) else Logbook()
}
