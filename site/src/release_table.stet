// An edition's releases as an editor sees them, and the forms that add and correct them.
import calls
import editing { Draft }
import fields
import extra/data_table { DataTable }
import widgets/dialog
import ../../share/notation
import ../../src/catalog { Edition, Release }
import ./form_dialog { FormButtons, FormDialog }
import ./layout { Field }

pub view NewReleaseForm(comic: Int, edition: Edition) {
  live unit = edition.details.format.unit
  live next_number = (edition.releases.last()?.number else 0) + 1

  // allow(unchecked-edit): this only adds, and the next number is just a suggestion.
  <form
    class="panel"
    key={edition.id}
    on.submit={
      await Server.catalog.add_releases(comic, edition.id, form)
      form.reset()
    }
  >
    <div class="columns" style.--column-width="11rem">
      <Field
        label="{@unit} number"
        name="number"
        inputmode="numeric"
        value={@next_number}
        required
      />
      <Field label="Chapters" name="contents" placeholder="1-8, S1" autocomplete="off" required/>
      <Field
        label="Chapters in each"
        name="per_release"
        inputmode="numeric"
        placeholder="All in one"
      />
    </div>
    <div class="row">
      <small class="muted">
        "S1 is the first side story. To add a whole run at once, type its chapters in order, and say how many are in each."
      </small>
      <button class="primary end">"Add"</button>
    </div>
  </form>
}

data Line { number: Int, name: Text, contents: Text, count: Int }

Line is fields.Fields

fn line_for(release: Release) -> Line {
  Line {
    number: release.number,
    name: release.name,
    contents: notation.write(release.chapters),
    count: release.chapters.count(),
  }
}

pub view ReleaseTable(comic: Int, edition: Edition) {
  var correcting: Int? = none
  live columns = [
    data_table.column("number", edition.details.format.unit, width: 130),
    data_table.column("contents", "Contains", sortable: false),
    data_table.column("count", "Chapter count", numeric: true, searchable: false),
    data_table.actions_column("Actions", width: 110),
  ]
  live lines = edition.releases.map(line_for)
  live table = data_table.table(
    @lines,
    line => "{line.number}",
    @columns,
    default_sort: "-number",
    selectable: true,
  )
  live selected = edition.releases.filter(it => @table.selected.has("{it.number}"))
  live decision = calls.deciding_on(@selected)

  <DataTable table={@table} label="Releases" empty="Nothing is listed in this edition yet.">
    view buttons() {
      if not @selected.is_empty() {
        <button
          class="danger"
          on.click={
            if await confirm_removal(@selected) {
              await Server.catalog.remove_releases(comic, edition.id, @decision.seen)
              @table.clear_selection()
            }
          }
        >
          "Remove selected"
        </button>
      }
    }
    view cell(line, field) {
      match field {
        "number" => <strong>{line.name}</strong>
        "actions" => {
          <button
            class="small"
            aria-label="Correct {line.name}"
            on.click={@correcting = line.number}
          >
            "Correct"
          </button>
        }
        else => "{@table.cell_text(line, field)}"
      }
    }
  </DataTable>
  if edition.releases.first_where(it => it.number == @correcting) is some(release) {
    <CorrectionDialog
      comic={comic}
      edition={edition.id}
      release={release}
      on.close={@correcting = none}
    />
  }
}

fn confirm_removal(releases: [Release]) -> Bool {
  what = if releases is [only] { copy only.name } else { "these {releases.size} releases" }
  await dialog.confirm(
    "Remove {what}?",
    detail: "Readers' ticks will stop counting, until a release is added with the same number.",
    accept: "Remove",
    is_destructive: true,
  )
}

view CorrectionDialog(comic: Int, edition: Int, release: Release, on.close) {
  var draft = Draft.of(notation.write(release.chapters))

  <FormDialog title="Correct {release.name}" on.close={on.close()}>
    <form
      edits={edit @draft}
      key={release.number}
      on.submit={
        await Server.catalog.correct_release(comic, edition, release.number, form)
        on.close()
      }
    >
      <Field label="It contains" value={edit @draft} required autofocus/>
      <p class="muted">"Those who have ticked it will be asked about any chapter that you add."</p>
      <FormButtons accept="Save" on.cancel={on.close()}/>
    </form>
  </FormDialog>
}
