// The ways to hand a set card, or the whole list, to the crew.
import browser
import icons { Icon }
import widgets/toasts
import ../address
import ../rules/call_sheet { Row }
import ../rules/card
import ../rules/links
import ../rules/setting { Setting }
import ../rules/shot { Shot }
import ../rules/shot_list { ShotList }

// The clipboard, behind a port so that a test can have it refuse.
pub port Copier {
  write(text: Str) within forever -> copied | refused
}

pub data BrowserCopier {}

pub BrowserCopier is Copier {
  fn write(self, text: Str) -> Copier.write {
    if await Clipboard.write(text) { :copied } else { :refused }
  }
}

// A printout has the open shot's card, unless the list's own button asked for it.
pub var is_printing_list = false

pub view CardSharing(shot: Shot, setting: Setting) {
  <Buttons
    of=""
    on.copy_words={copy_text(card.plain_text(shot, setting), "Copied the card.")}
    on.link={copy_address(links.to_shot(shot), "Copied a link to this shot.")}
    on.print={print(is_list: false)}
  />
}

pub view ListSharing(list: ShotList, sheet: List<Row>) {
  <Buttons
    of=" the list"
    on.copy_words={copy_text(call_sheet.plain_text(sheet), "Copied the list.")}
    on.link={copy_address(links.to_list(list), "Copied a link to the list.")}
    on.print={print(is_list: true)}
  />
}

// `of` follows each button's word, for someone who can't see which panel it's in.
view Buttons(of: Str, on.copy_words, on.link, on.print) {
  <div class="sharing">
    <button type="button" class="ghost small" aria-label="Copy{of}" on.click={on.copy_words()}>
      <Icon name={icons.clipboard}/>
      "Copy"
    </button>
    <button type="button" class="ghost small" aria-label="Link{of}" on.click={on.link()}>
      <Icon name={icons.link}/>
      "Link"
    </button>
    <button type="button" class="ghost small" aria-label="Print{of}" on.click={on.print()}>
      <Icon name={icons.printer}/>
      "Print"
    </button>
  </div>
}

action print(is_list: Bool) {
  restart if running

  @is_printing_list = is_list
  await next_draw()
  Window.print()
}

task end_printing {
  run while @is_printing_list

  await Window.wait_for(["afterprint"])
  @is_printing_list = false
}

fn copy_address(ending: Str, confirmation: Str) {
  copy_text("{address.without_link()}{ending}", confirmation)
}

action copy_text(text: Text, confirmation: Text) {
  skip if running

  if await Copier.write(text) == :copied {
    toasts.show(confirmation, kind: :success)
  } else {
    toasts.show("This browser wouldn't copy it.", kind: :error)
  }
}
