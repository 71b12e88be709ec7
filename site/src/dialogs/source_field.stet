// One of the four files, which can be opened, dropped, pasted or edited.
import icons { Icon }
import uploads
import extra/code_view { CodeField, Mark }
import ../rules/sources { Source }

// The browser keeps about 5 MB for a page, and there are two timetables.
const largest_file = 1_000_000

table hint(source: Source) -> Str {
  :before or :after => "A row for each stop. Write a time after midnight as 00:25 or 24:25."
  :lines            => "A row for each station, in order along its line."
  :interchanges     => "The minutes needed to change trains. Within one station, name it twice."
}

pub view SourceField(source: Source, edit text: Text, bad_line: Int?) {
  var problem = ""

  action open(files: List<File>) {
    restart if running

    file = files.first() else return
    @problem = ""
    if Files.size(file) > largest_file {
      @problem = "That file is over 1 MB. Try fewer lines."
    } else if await Files.read_text(file) is some(contents) {
      @text = contents
    } else {
      @problem = "That file isn't UTF-8 text. In a spreadsheet, save it as “CSV UTF-8”."
    }
  }

  <uploads.DropZone class="source" on.files={open(value)}>
    <div class="about">
      <p><code>{source.columns}</code><small>{hint(source)}</small></p>
      <uploads.FileButton accept=".csv,.tsv,.txt" multiple={false} on.files={open(value)}>
        <Icon name={icons.folder_open}/>
        "Open a CSV file"
      </uploads.FileButton>
    </div>
    if not @problem.is_empty() { <p class="danger" role="alert">{@problem}</p> }
    <CodeField
      aria-label="{source.label} as CSV"
      value={edit @text}
      marks={marks(@text, bad_line)}
    />
  </uploads.DropZone>
}

fn marks(text: Str, bad_line: Int?) -> List<Mark> {
  line = bad_line else return []
  row = text.lines().get(line - 1) else return []
  [Mark { line, start: 0, end: row.size }]
}
