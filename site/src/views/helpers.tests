import test_tabs { BrowserTab, css }

// Returns some of an element's own styles, which the browser keeps in no fixed order.
pub fn styles(tab: BrowserTab, selector: Str, names: [Str]) -> List<Text> {
  var found = Map<Text, Text>()
  for declaration in (tab.attribute(css(selector), "style") else "").split(';') {
    if declaration.cut(':') is (name, some(setting)) { found[name.trim()] = setting.trim() }
  }

  names.map(name => found.get(name) else "")
}

pub fn enter(tab: BrowserTab, field: Str, text: Str) {
  tab.type(field, text)
  tab.press("enter")
}

pub fn copy_link(tab: BrowserTab) -> Text {
  tab.click("Copy a link")
  copied = tab.copied() else panic("nothing was copied")
  "/#{copied.cut('#').1 else panic("the link has no fragment")}"
}
