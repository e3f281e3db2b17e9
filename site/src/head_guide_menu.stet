// What the head guide can do to a signal, apart from deciding on its proposal.
import calls
import icons { Icon }
import widgets/dialog
import widgets/menus
import /share/entry { Entry }
import /share/signal { ShownSignal }
import /src/decisions

pub view HeadGuideMenu(entry: Entry) {
  live decision = calls.deciding_on(entry.latest)
  live has_waiting_edit =
    entry.standing is :in_use(_) and entry.proposal is some(it) and it.sent_back is none
  live edit_warning = if @has_waiting_edit { " Its waiting edit will be sent back." } else { "" }

  fn reserve() {
    detail = "It will be on every briefing sheet while it's in use, and only the head guide can change it.{@edit_warning}"
    if await dialog.confirm(
      "Reserve this signal for safety?",
      detail: detail,
      accept: "Reserve it",
    ) {
      await Server.decisions.set_kind(@decision.seen, :safety)
    }
  }

  fn release() {
    detail =
      "It leaves the safety section of every briefing sheet, and other creatures may then match it."
    if await dialog.confirm(
      "Stop reserving this signal?",
      detail: detail,
      accept: "Release it",
      is_destructive: true,
    ) {
      await Server.decisions.set_kind(@decision.seen, :creature)
    }
  }

  fn retire() {
    kept = if entry.kind == :safety { " Its gesture stays reserved until you free it." } else { "" }

    detail = "It leaves the book and every briefing sheet, until it's proposed and approved again.{kept}{@edit_warning}"
    if await dialog.confirm(
      "Retire this signal?",
      detail: detail,
      accept: "Retire it",
      is_destructive: true,
    ) {
      await Server.decisions.retire(@decision.seen)
    }
  }

  <menus.Menu>
    view label() { "Manage" <Icon name={icons.chevron_down}/> }
    if entry.kind == :creature {
      <menus.MenuItem on.click={await reserve()}>"Reserve for safety"</menus.MenuItem>
    } else {
      <menus.MenuItem on.click={await release()}>"Make it a creature signal"</menus.MenuItem>
    }
    if entry.standing is :in_use(_) {
      <menus.MenuItem on.click={await retire()}>"Retire"</menus.MenuItem>
    }
  </menus.Menu>
}
