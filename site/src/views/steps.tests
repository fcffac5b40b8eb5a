// Steps that the page's tests share.
import test_tabs { BrowserTab, css, open_tab }

pub fn open_empty() -> BrowserTab {
  tab = open_tab("/")
  tab.type("Message", "")
  tab
}

// Types at the caret, where `tab.type` would replace the whole message.
pub fn keys(tab: BrowserTab, text: Str) {
  for key in text.chars {
    tab.press(match key {
      ' ' => "space"
      '\n' => "enter"
      else => "{key}"
    })
  }
}

// The field's text, with an underscore for each of a chip's spaces.
pub fn message(tab: BrowserTab) -> Text { tab.value("Message").replace("\u{a0}", "_") }
