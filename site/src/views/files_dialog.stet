// Opens a college's own files. They're gathered first, and used only once all four agree.
import browser
import icons { Icon }
import uploads
import widgets/dialog
import ../files/reading
import ../files/sheets { Sheet, Sheets, recognize }
import ../state
import ./dialog_head { DialogHead }
import ./warnings { Warnings, warnings_for }

data Chosen { name: Text, text: Text }
type Verdict = unchanged | sound(students: Int, warnings: List<Text>) | faulty(problem: Text)

pub view FilesButton() {
  var is_open = false

  <button class="small" on.click={@is_open = true}><Icon name={icons.folder_open}/>"Files"</button>
  if @is_open { <FilesDialog on.close={@is_open = false}/> }
}

view FilesDialog(on.close) {
  var chosen = Map<Sheet, Chosen>()
  var complaints = List<Text>()
  live draft = with_chosen(state.files.sheets, @chosen)
  live verdict = if @chosen.is_empty() { Verdict.unchanged } else { judge(@draft) }

  action choose(files: List<File>) {
    queue if running

    @complaints = []
    var found = Map<Sheet, List<Chosen>>()
    for file in files {
      name = Files.name(file)
      text = await Files.read_text(file) else {
        @complaints.push("{name} can't be read. Save it as “CSV UTF-8”.")
        continue
      }

      if recognize(text) is some(sheet) {
        found.get_or_insert(sheet, []).push(Chosen { name, text })
      } else {
        @complaints.push("{name} doesn't begin with the columns of any of these files.")
      }
    }

    for sheet, of_one_kind in found {
      if of_one_kind is [only] {
        @chosen[sheet] = only
      } else {
        names = of_one_kind.map(it => it.name).join(", ")
        @complaints.push(
          "More than one file holds {sheet.name}: {names}. Join them, or choose just one."
        )
      }
    }
  }

  fn use_files(files: Sheets?) {
    state.open_files(files)
    on.close()
  }

  <dialog.Dialog class="files" aria-label="Open your own records" on.close={on.close()}>
    <DialogHead title="Open your own records" on.close={on.close()}/>
    <p class="hint">
      "The page reads four CSV files, which never leave this browser. Download them to see how they're laid out, and replace any or all."
    </p>
    <uploads.DropZone on.files={choose(value)}>
      <ul>
        for sheet in Sheet.all { <SheetRow sheet={sheet} chosen={@chosen.get(sheet)}/> }
      </ul>
      <div class="chooser">
        <uploads.FileButton accept=".csv,.tsv,.txt" on.files={choose(value)}>
          "Choose files"
        </uploads.FileButton>
        <span class="muted">"or drop them here"</span>
      </div>
    </uploads.DropZone>
    <Findings complaints={@complaints} verdict={@verdict}/>
    <footer>
      if not state.files.is_sample {
        <button class="ghost" on.click={use_files(none)}>"Forget my files"</button>
      }
      <button on.click={on.close()}>"Cancel"</button>
      <button
        class="primary"
        disabled={@verdict is not :sound(_, _) or choose.running}
        on.click={use_files(@draft)}
      >
        "Use these files"
      </button>
    </footer>
  </dialog.Dialog>
}

fn with_chosen(current: Sheets, chosen: Map<Sheet, Chosen>) -> Sheets {
  var files = copy current
  for sheet, file in chosen { files.text_of(sheet) = file.text }
  files
}

fn judge(files: Sheets) -> Verdict {
  records = reading.read(files) catch problem { return :faulty(problem.sentence()) }
  :sound(records.students.size, warnings_for(records))
}

view SheetRow(sheet: Sheet, chosen: Chosen?) {
  <li class.is-chosen={chosen is not none}>
    <Icon name={if chosen is none { icons.file_text } else { icons.file_check }}/>
    <span class="lines">
      <strong>
        "{sheet.title} "
        <span class="origin">
          if chosen is some(file) {
            "{file.name}"
          } else if state.files.is_sample {
            "the sample's"
          } else {
            "as it is now"
          }
        </span>
      </strong>
      <small>{sheet.columns().join(", ")}</small>
    </span>
    <button
      class="small ghost icon"
      aria-label="Download {sheet.file_name()}"
      data-tip="Download the one in use"
      on.click={Files.download(File([state.files.sheets.text_of(sheet)], sheet.file_name()))}
    >
      <Icon name={icons.download}/>
    </button>
  </li>
}

view Findings(complaints: [Text], verdict: Verdict) {
  <div class="findings" role="status">
    for at, complaint in complaints key at { <p class="alert warning">{complaint}</p> }
    match verdict {
      :unchanged => {}
      :sound(students, warnings) => {
        <p class="alert success">
          "The files agree, and have {students.with_noun("student", "students")}."
        </p>
        <Warnings warnings={warnings}/>
      }
      :faulty(problem) => <p class="alert danger">{problem}</p>
    }
  </div>
}
