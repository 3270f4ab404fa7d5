import test_tabs { BrowserTab, css }
import ../playing { page_in }

with test_tabs

pub fn outfit_on(tab: BrowserTab) -> Text {
  tab.attribute(css(".figure"), "style") else panic("she's dressed")
}

// What each of these callers wears on her own line.
pub fn outfits_of(names: [Str]) -> List<Text> {
  tab = page_in(:waiting)
  outfits = names.map(name => {
    tab.click(css("[role=tab]", showing: name))
    outfit_on(tab)
  })

  tab.close()
  outfits
}

test "Doris is drawn in her own colors" {
  expect outfits_of(["Doris"]) == ["--gown: #3f7fd9; --hair: #d9d4e6; --skin: #f8cfae;"]
}

test "no two callers are dressed alike" {
  expect Set.of(outfits_of(["Doris", "Marge", "Odile", "Hattie", "Winnie"])).size == 5
}
