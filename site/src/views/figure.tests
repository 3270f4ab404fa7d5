import test_tabs { BrowserTab, css }
import ../playing { page_in }

with test_tabs

pub fn outfit_on(tab: BrowserTab) -> Text {
  tab.attribute(css(".figure"), "class") else panic("she's dressed")
}

// What each of these callers wears on her own line.
pub fn outfits_of(names: [Str]) -> List<Text> {
  tab = page_in(:waiting)
  outfits = names.map(name => {
    tab.click(css("[role=tab]", showing: name))
    outfit_on(tab)
  })

  tab.close()
  outfits
}

test "no two callers are dressed alike" {
  expect Set.of(outfits_of(["Doris", "Marge", "Odile", "Hattie", "Winnie"])).size == 5
}
