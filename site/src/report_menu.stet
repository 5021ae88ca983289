// The menu with which a member reports a post, or takes that back.
import icons { Icon }
import widgets/menus
import ../../share/reporting
import ../../src/conversations { Post }
import ../../src/reports

pub view ReportMenu(comic: Int, post: Post) {
  if post.has_own_report {
    <button class="ghost small" on.click={await Server.reports.set(comic, post.id, none)}>
      <Icon name={icons.flag_off}/>
      "Take back my report"
    </button>
  } else if post.is_own_report_dismissed {
    <small class="report-note">{reporting.dismissed}</small>
  } else {
    <menus.Menu class="ghost small" popup_label="Report">
      view label() { <Icon name={icons.flag}/>"Report" }
      <menus.MenuItem on.click={await Server.reports.set(comic, post.id, :spoiler)}>
        "It gives away more than it says"
      </menus.MenuItem>
      <menus.MenuItem on.click={await Server.reports.set(comic, post.id, :abuse)}>
        "It's abusive or spam"
      </menus.MenuItem>
      <small class="report-note in-menu">
        "Editors and admins will see your name. Other members won't."
      </small>
    </menus.Menu>
  }
}
