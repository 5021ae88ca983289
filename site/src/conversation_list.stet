// The search, the tabs and the pages around a list of conversations.
import extra/data_table/pagination { Pagination }
import widgets/tabs
import ../../share/filtering { Filter, Search }
import ../../src/talk { Count, TalkPage }

// `button` is drawn beside the search.
pub view ConversationList(
  found: TalkPage,
  edit show: Filter,
  edit search: Search,
  edit page: Int,
  search_hint: Str = "Search the talk",
  button: view(),
  cards: view(),
) {
  <div class="row toolbar">
    <input
      type="search"
      aria-label="Search"
      placeholder={search_hint}
      maxlength="200"
      value={edit @search}
      on.input={@page = 1}
    />
    button()
  </div>
  <FilterTabs counts={found.counts} selected={@show} on.select={(@show, @page) = (value, 1)}/>
  <tabs.Panel id="filters" class="stack">cards()</tabs.Panel>
  if found.page_count > 1 {
    <Pagination page={found.page} page_count={found.page_count} on.change={@page = value}/>
  }
}

view FilterTabs(counts: List<Count>, selected: Filter, on.select: Filter) {
  <tabs.Tabs
    id="filters"
    aria-label="Which conversations"
    items={counts.map(it => it.filter)}
    selected={selected}
    on.select={on.select(value)}
  >
    view label(filter) {
      "{filter.label} "
      <span class="badge">{counts.first_where(it => it.filter == filter)?.count else 0}</span>
    }
  </tabs.Tabs>
}
