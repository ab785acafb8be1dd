// The step that has what the teachers have agreed for every story. It needs no text.
import browser
import icons { Icon }
import messages
import uploads
import widgets/dialog
import ../rules/agreements_file { read_agreements_file }
import ../workspace
import ./agreed_rules { AgreedRules }
import ./agreed_words { AgreedWords }
import ./keep_button { KeepButton }
import ./parts { Intro }

table Say    | text: Literal? {
  heading    | `Agreements for every story`
  lead       | `When a story comes in just one version, these propose your spellings for it. They change nothing in a story that has two.`
  download   | `Download agreements`
  file_name  | `agreements.json`
  open_file  | `Open agreements`
  question   | `Replace your agreements, letter groups and exempt words with those in this file?`
  accept     | `Replace them`
  unreadable | `That file can’t be read as agreements, so nothing has changed.`
}

Say is translated

pub view AgreementsStep() {
  var is_unreadable = false

  action open(files: List<File>) {
    restart if running

    @is_unreadable = false
    text = await Files.read_text(files.first() else return)
    file = (if text is some(it) { read_agreements_file(it) } else { none }) else {
      @is_unreadable = true
      return
    }

    if await dialog.confirm(say(:question), accept: say(:accept), is_destructive: true) {
      workspace.use_file(file)
    }
  }

  <div class="stack">
    <Intro heading={say(:heading)} lead={say(:lead)}/>
    <div class="row">
      <KeepButton/>
      <div class="row end">
        <button on.click={Files.download(File([workspace.file().text()], say(:file_name)))}>
          <Icon name={icons.download}/>{say(:download)}
        </button>
        <uploads.FileButton accept=".json,application/json" multiple={false} on.files={open(value)}>
          <Icon name={icons.file_text}/>{say(:open_file)}
        </uploads.FileButton>
      </div>
    </div>
    if @is_unreadable {
      <p class="alert warning" role="alert">{say(:unreadable)}</p>
    }
    <AgreedRules/>
    <AgreedWords/>
  </div>
}
