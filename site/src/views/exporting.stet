// The buttons that take a document out of the page.
import browser
import icons { Icon }
import messages
import widgets/toasts

table Say    | text: Literal? {
  copy_text  | `Copy`
  download   | `Download`
  print      | `Print`
  copied     | `Copied.`
  not_copied | `This browser wouldn’t copy it. Try Download.`
}

Say is translated

action copy_to_clipboard(text: Text) {
  skip if running

  if await Clipboard.write(text) {
    toasts.show(say(:copied))
  } else {
    toasts.show(say(:not_copied), kind: :warning)
  }
}

pub view ExportButtons(text: Str, file_name: Str) {
  <div class="row end">
    <button on.click={copy_to_clipboard(text)}>
      <Icon name={icons.clipboard}/>{say(:copy_text)}
    </button>
    <button on.click={Files.download(File([text], file_name))}>
      <Icon name={icons.download}/>{say(:download)}
    </button>
    <button on.click={Window.print()}><Icon name={icons.printer}/>{say(:print)}</button>
  </div>
}
