// The ways to hand a set card to the crew.
import icons { Icon }
import json
import widgets/toasts
import ../rules/card
import ../rules/setting { Setting }
import ../rules/shot { Shot }

// The clipboard, behind a port so that a test can have it refuse.
pub port Copier {
  write(text: Str) within forever -> copied | refused
}

pub data BrowserCopier {}

pub BrowserCopier is Copier {
  fn write(self, text: Str) -> Copier.write {
    if await Clipboard.write(text) { :copied } else { :refused }
  }
}

pub view Sharing(shot: Shot, setting: Setting) {
  <div class="sharing">
    <button
      type="button"
      class="ghost small"
      on.click={copy_text(card.plain_text(shot, setting), "Copied the card.")}
    >
      <Icon name={icons.clipboard}/>
      "Copy"
    </button>
    <button
      type="button"
      class="ghost small"
      on.click={copy_text(link_to(shot), "Copied a link to this shot.")}
    >
      <Icon name={icons.link}/>
      "Link"
    </button>
    <button type="button" class="ghost small" on.click={Window.print()}>
      <Icon name={icons.printer}/>
      "Print"
    </button>
  </div>
}

fn link_to(shot: Shot) -> Text {
  address = Window.address()
  "{address.cut('#').0.cut('?').0}?shot={json.encode(shot).percent_encode()}"
}

action copy_text(text: Text, confirmation: Text) {
  skip if running

  if await Copier.write(text) == :copied {
    toasts.show(confirmation, kind: :success)
  } else {
    toasts.show("This browser wouldn't copy it.", kind: :error)
  }
}
