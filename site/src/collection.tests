import test_tabs { BrowserTab, css, open_tab, wait }
import ./helpers { discover, listed_names, open_field, rename_listed, show_catalog }
import ./rules/move { Move }
import ./rules/plate { searched }
import ./rules/survey13 { test_field }

with test_tabs

type Trouble = no_trouble | always_full | full_later | notice_dismissed | room_again | overtaken

fn discover_despite(trouble: Trouble) -> BrowserTab {
  tab = open_field()
  tab.set_storage_full(trouble is not (:no_trouble | :full_later))
  discover(tab)
  tab.set_storage_full(trouble is :always_full | :full_later | :notice_dismissed)
  if trouble == :notice_dismissed { tab.click(css("[role=alert] button")) }

  // Another tab saves first, so this one's unsaved catalog mustn't replace that.
  if trouble == :overtaken { tab.store(:local, "speck-catalog", `{"entries": []}`) }
  tab
}

fn stored_name(tab: BrowserTab) -> Text? {
  entry = try read_saved(try tab.stored(:local, "speck-catalog")).entry_for(test_field)
  entry.name
}

test "wherever a world is named, the page says that it's saved just when storage has it" {
  set_time_limit(120s)
  trouble = Trouble.all[each(0..Trouble.all.size)]
  tab = discover_despite(trouble)
  has_room = trouble is :no_trouble | :room_again
  for name in ["Far Hope", "Other"] {
    if name == "Other" {
      show_catalog(tab)
      tab.click("Rename Far Hope")
    }

    tab.type("Name", name)
    tab.click("Save name")
    expect (stored_name(tab) == name) == has_room
    expect tab.is_visible("{name} is in your catalog.") == has_room
    expect tab.is_visible("{name} couldn't be saved.") != has_room
  }

  expect tab.has_text(css(".catalog"), "is kept in this browser") == has_room
  expect tab.has_text(css(".catalog"), "couldn't be saved") != has_room
}

fn open_discovered(field: Field) -> BrowserTab {
  wanderer = Hunt(field).sky.wanderer
  marks = searched.map(plate => Move.mark(plate, wanderer.place_on(plate)))
  tab = helpers.open_after(marks + [:report, :aim(wanderer.place_on(:fourth))], field)
  tab.click("Expose plate IV")
  tab
}

type Snapshot = List<(Text, Text?)>

fn snapshot_of(tab: BrowserTab) -> Snapshot {
  tab.stored_keys(:local).map(key => (key, tab.stored(:local, key)))
}

// A crash takes :local back to an earlier moment, and spares the files.
fn crash(tab: BrowserTab, back_to: Snapshot) {
  for key in tab.stored_keys(:local) { tab.store(:local, key, none, is_heard: false) }
  for (key, text) in back_to {
    tab.store(:local, key, text.map(it => it[..]), is_heard: false)
  }
}

test "however far back a crash takes storage, the catalog has each world under its latest name" {
  set_time_limit(120s)

  // A browser may offer to restore its tabs, and a discovery's tab enters its world as it opens.
  is_tab_restored = each(true, false)
  var tab = open_field()
  var moments: List<Snapshot> = [], names: List<Text> = []
  for step in 0..6 {
    moments.push(snapshot_of(tab))
    name = "Name {6 - step}"
    if step % 3 == 0 {
      tab.close()
      tab = open_discovered(Field { level: :bright, number: 1 + step })
      names.insert(0, tab.value("Name"))
    } else if step % 3 == 1 {
      tab.click("Plates")
      tab.type("Name", name)
      names[0] = name
    } else {
      rename_listed(tab, names[names.size - 1], name)
      names[names.size - 1] = name
    }

    for moment in moments {
      wait(5s)
      crash(tab, moment)
      if is_tab_restored { tab.reload() }
      reopened = if is_tab_restored { tab } else { open_tab("/") }
      expect listed_names(reopened) == names
      if not is_tab_restored { reopened.close() }
    }
  }
}

test "a name that comes back after a crash is in the logbook's box too" {
  tab = open_discovered(test_field)
  unnamed = snapshot_of(tab)
  tab.type("Name", "Mine")
  crash(tab, unnamed)
  tab.reload()
  expect tab.texts(css(".world h4")) == ["Mine"] and tab.value("Name") == "Mine"
}

test "a world that comes back into full storage is listed, and stays in the backup" {
  tab = open_discovered(test_field)
  tab.visit("/?field=bright-7")
  crash(tab, [])
  tab.set_storage_full(true)
  for _ in 0..2 {
    tab.reload()
    expect listed_names(tab) == ["Alaepe"] and tab.has_text(css(".catalog"), "couldn't be saved")
  }
}

test "an earlier version's catalog is backed up as it's opened, or else the page says so" {
  tab = open_discovered(test_field)
  tab.visit("/?field=bright-7")
  tab.store_file(backup_key, none)
  for is_full in [true, false] {
    tab.set_storage_full(is_full)
    tab.reload()
    expect listed_names(tab) == ["Alaepe"]
    expect tab.has_text(css(".catalog"), "couldn't be backed up") == is_full
    expect (tab.stored_file(backup_key) is none) == is_full
  }
}

test "a backup that can't be read isn't replaced, and the logbook says that there's none" {
  tab = open_discovered(test_field)
  tab.store_file(backup_key, [255])
  tab.type("Name", "Mine")
  expect tab.has_text(css(".logbook"), "couldn't be backed up") and stored_name(tab) == "Mine"
  expect tab.stored_file(backup_key)?.body == [255]
}
