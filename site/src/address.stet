// The page's own address, and the link that may be in it.
import browser
import router
import ./rules/links

pub live link = links.find(router.fragment(), name => router.query(name))
pub live linked_list = links.read(@link else "")
pub live is_link_unreadable = @link is not none and @linked_list is none

// The link that the page has last acted on. It differs from `link` only after the person has gone
// to another, and not when the page has dropped one itself.
var followed_link = @link

// Returns true, once, when the person has gone to a link or back from one.
pub fn take_change() -> Bool {
  is_changed = @link != @followed_link
  @followed_link = @link
  is_changed
}

// Once the list has been edited its link is stale, and a reload mustn't open it.
pub fn drop_link() {
  @followed_link = none
  if @link is not none { router.replace("/") }
}

pub fn without_link() -> Text { "{window.origin}{Window.address().cut('#').0.cut('?').0}" }
