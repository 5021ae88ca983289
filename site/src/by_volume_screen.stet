// An edition's sections, with how much there is to read in each.
import fields
import extra/data_table { Query }
import ../../share/addresses
import ../../share/placing { Section }
import ../../src/catalog { Edition }
import ../../src/reading
import ../../src/sections { Row }
import ./comic_header { ComicHeader }
import ./edition_tabs { EditionTabs }
import ./layout { Shell }
import ./reading_panel { ReadingPanel, ShortReading }
import ./section_names

view ByVolumeScreen(
  comic: Int,
  edit edition: Int? = none,
  edit search: Text = "",
  edit page: Int = 1,
  edit page_size: Int = 50,
) at "/comics/{comic}/sections" in Shell {
  live listed = await Server.catalog.of_comic(comic)
  live progress = await Server.reading.progress(comic)
  live found = await Server.sections.list(comic, @edition)

  <title>"By volume · {@listed.comic.title}"</title>
  <ComicHeader of={@listed} tab={:by_volume}/>
  <div class="with-aside color-{@listed.comic.color.name}">
    <div class="stack">
      <ShortReading of={@listed} progress={@progress}/>
      <hgroup>
        <h2>"The talk, volume by volume"</h2>
        <p>"Each post is under the first issue or volume that takes you far enough to read it."</p>
      </hgroup>
      if @listed.editions.is_empty() {
        <p class="empty">"The editors haven't listed any editions yet."</p>
      }
      <EditionTabs
        editions={@listed.editions}
        chosen={@found.edition}
        on.choose={(@edition, @search, @page) = (value, "", 1)}
      >
        view panel(shown) {
          <SectionTable
            comic={comic}
            edition={shown}
            rows={@found.rows}
            query={Query { search: @search, page: @page, page_size: @page_size }}
            on.query={(@search, @page, @page_size) = (value.search, value.page, value.page_size)}
          />
        }
      </EditionTabs>
    </div>
    <ReadingPanel of={@listed} progress={@progress}/>
  </div>
}

data Line {
  section: Section,
  name: Text,
  contents: Text,
  conversations: Int,
  posts: Int,
  unread: Int,
}

Line is fields.Fields

fn line_for(edition: Edition, row: Row) -> Line {
  Line {
    section: row.section,
    name: section_names.name(edition, row.section),
    contents: section_names.contents(edition, row.section) else "",
    conversations: row.conversations,
    posts: row.posts,
    unread: row.unread,
  }
}

// The rows stay in the order of reading, so no column sorts.
view SectionTable(comic: Int, edition: Edition, rows: List<Row>, query: Query, on.query: Query) {
  live columns = [
    data_table.column("name", "Section", sortable: false),
    data_table.column("contents", "Chapters", sortable: false),
    count_column("conversations", "Conversations"),
    count_column("posts", "Posts"),
    count_column("unread", "Unread"),
  ]
  live lines = rows.map(row => line_for(edition, row))
  live table = data_table.table(
    @lines,
    line => addresses.slug_of(line.section),
    @columns,
    query,
    on.query: on.query(value),
  )

  <data_table.Search table={@table} label="Find an issue or volume"/>
  <data_table.Table
    table={@table}
    label="Sections"
    empty="There's no talk for you yet."
    cards={false}
    class="sections"
  >
    view cell(line, field) {
      match field {
        "name" => {
          to = addresses.section_path(comic, edition.id, line.section)
          <a class="row-link" href={to}>{line.name}</a>
        }
        "contents" => "{line.contents}"
        else => {
          is_news = field == "unread" and line.unread > 0
          <span class.badge={is_news} class.primary={is_news}>
            {@table.cell_text(line, field)}
            <span class="unit">" {unit_of(line, field)}"</span>
          </span>
        }
      }
    }
  </data_table.Table>
  <data_table.Footer table={@table}/>
}

fn count_column(field: Str, label: Str) -> data_table.Column {
  data_table.column(
    field,
    label,
    sortable: false,
    numeric: true,
    cell_class: "count",
    searchable: false,
  )
}

// A phone has no room for the columns' headings, so there each number is followed by this.
fn unit_of(line: Line, field: Str) -> Str {
  match field {
    "conversations" => if line.conversations == 1 { "conversation" } else { "conversations" }
    "posts" => if line.posts == 1 { "post" } else { "posts" }
    else => field
  }
}
