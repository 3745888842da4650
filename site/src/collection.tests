import test_tabs { BrowserTab, css, wait }
import ./helpers { discover, open_field, test_field }

with test_tabs

type Trouble = no_trouble | always_full | full_later | notice_dismissed | room_again | overtaken

fn discover_despite(trouble: Trouble) -> BrowserTab {
  tab = open_field()
  tab.set_storage_full(trouble is not (:no_trouble | :full_later))
  discover(tab)
  tab.set_storage_full(trouble is :always_full | :full_later | :notice_dismissed)
  if trouble == :notice_dismissed { tab.click(css("[role=alert] button")) }

  // Another tab saves first, so this one's unsaved catalog mustn't replace that.
  if trouble == :overtaken { tab.store(:local, "speck-catalog", `{"entries": []}`) }
  tab
}

fn stored_name(tab: BrowserTab) -> Text? {
  entry = try read_saved(try tab.stored(:local, "speck-catalog")).entry_for(test_field)
  entry.name
}

test "wherever a world is named, the page says that it's saved just when storage has it" {
  set_time_limit(120s)
  trouble = Trouble.all[each(0..Trouble.all.size)]
  tab = discover_despite(trouble)
  has_room = trouble is :no_trouble | :room_again
  for name in ["Far Hope", "Other"] {
    if name == "Other" {
      tab.click(css("[role=tab]:last-child"))
      tab.click("Rename Far Hope")
    }

    tab.type("Name", name)
    tab.click("Save name")
    expect (stored_name(tab) == name) == has_room
    expect tab.is_visible("{name} is in your catalog.") == has_room
    expect tab.is_visible("{name} couldn't be saved.") != has_room
  }

  expect tab.has_text(css(".catalog"), "is kept in this browser") == has_room
  expect tab.has_text(css(".catalog"), "couldn't be saved") != has_room
}
