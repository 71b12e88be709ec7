import icons { Icon }
import widgets/dialog
import widgets/toasts
import widgets/tooltips
import ./chart/chart { Chart }
import ./commands
import ./desk
import ./dialogs/exporting { ExportDialog }
import ./dialogs/loading { LoadingDialog }
import ./dialogs/sending { BrowserCopier, Copier }
import ./parts { IconButton }
import ./rules/export
import ./selection
import ./side/inspector { Inspector }
import ./side/overview { Overview }
import ./tables/tables { Tables }

with Copier = BrowserCopier {}

// Every download is a document that got past the check of the flags.
claim never uses Files.download except [exporting.save]
claim before exporting.save(saved) { export.document returned some(saved) }

// So is all that's copied.
claim never uses Clipboard.write except [sending.put_on_clipboard]
claim never uses Copier.write except [sending.put_on_clipboard]
claim before sending.put_on_clipboard(copied) { export.document returned some(copied) }

view Page() {
  <div class="app" on.keydown={commands.press(event)}>
    <Masthead/>
    if desk.loaded.services.is_empty() {
      <p class="alert danger" role="alert">
        "The saved timetables can't be read. Choose Load timetables to see why."
      </p>
    }

    <main>
      <Chart/>
      <aside class.has-train={selection.service is not none}>
        if selection.service is some(service) {
          <Inspector service={service}/>
        } else {
          <Overview/>
        }
      </aside>
      <Tables/>
    </main>
    <commands.Help/>
    <dialog.ConfirmDialog/>
    <toasts.ToastList/>
    <tooltips.Tooltips/>
  </div>
}

view Masthead() {
  var is_loading = false
  var is_exporting = false

  <header class="masthead dark">
    <span class="logo"><Icon name={icons.train_front}/></span>
    <hgroup>
      <h1>"Connection Check"</h1>
      <p>{desk.work.title}</p>
    </hgroup>
    <IconButton
      label="Undo"
      icon={icons.undo_2}
      disabled={not desk.history.can_undo()}
      on.click={desk.undo_step()}
    />
    <IconButton
      label="Redo"
      icon={icons.redo_2}
      disabled={not desk.history.can_redo()}
      on.click={desk.redo_step()}
    />
    <IconButton label="Help" icon={icons.circle_question_mark} on.click={commands.show_help()}/>
    <button class="load" aria-label="Load timetables" on.click={@is_loading = true}>
      <Icon name={icons.folder_open}/><span class="label">"Load timetables"</span>
    </button>
    <button class="export" aria-label="Export" on.click={@is_exporting = true}>
      <Icon name={icons.download}/>
      <span class="label">"Export"</span>
      if not desk.raised.is_empty() {
        <span class="count">{desk.raised.size.with_noun("flag", "flags")}</span>
      }
    </button>
  </header>
  if @is_exporting { <ExportDialog on.close={@is_exporting = false}/> }
  if @is_loading { <LoadingDialog on.close={@is_loading = false}/> }
}
