// One offer, with its count of chances and the sittings behind that count.
import icons { Icon }
import locale
import time
import ../../share/chances { Goal, Outlook }
import ../../share/extensions
import ../../share/nurses { Record }
import ../../share/placements { ListedOffer }
import ../../share/plans
import ../../share/plans { Line }
import ../../share/reports { Entry }
import ./advice { advice, why_not_counted }
import ./offer_forms { OfferMenu }
import ./time_requests { RequestHistory }
import ./timeline { Timeline }
import ./wording { StandingBadge, days_away, sitting_name }

// `on.open` is given the id of a sitting that the person wants to report on.
pub view OfferCards(record: Record, plan: List<Line>, on.open: Text) {
  for listed in record.offers key listed.offer.id {
    <OfferCard listed={listed} record={record} plan={plan} on.open={on.open(value)}/>
  }
}

view OfferCard(listed: ListedOffer, record: Record, plan: List<Line>, on.open: Text) {
  live terms = listed.offer.terms
  live standing = listed.outlook.standing

  <div class="card offer" data-standing={@standing.name}>
    <header>
      <Count outlook={listed.outlook}/>
      <div class="about">
        <div class="row">
          <h2>{listed.employer}</h2>
          <StandingBadge standing={@standing}/>
          if listed.is_jlpt_only { <span class="badge">"JLPT only"</span> }
        </div>
        <p class="muted">"{@terms.position} in {listed.city}"</p>
        <p class="goal">
          "Needs "
          <strong>"{@terms.level.label} by {locale.date(@terms.deadline)}"</strong>
          if @standing.is_running { ", {days_away(@terms.deadline, record.today)}" }
        </p>
      </div>
      if record.may_manage { <OfferMenu listed={listed}/> }
    </header>
    if not @terms.note.is_blank() { <p class="note">{@terms.note}</p> }
    if @standing != :closed {
      <p class="advice">{advice(listed, record.entries, plan, record.today)}</p>
    }
    <RequestHistory offer={listed.offer}/>
    if @standing.is_running {
      <Sittings
        goal={listed.goal()}
        outlook={listed.outlook}
        record={record}
        plan={plan}
        on.open={on.open(value)}
      />
    }
  </div>
}

view Count(outlook: Outlook) {
  <p class="count">
    match outlook.standing {
      :met => { <Icon name={icons.badge_check}/> <span>"Passed"</span> }
      :closed => { <Icon name={icons.archive}/> <span>"Closed"</span> }
      else => {
        <b>"{outlook.chances}"</b>
        <span>
          if outlook.chances == 1 { " chance left" } else { " chances left" }
        </span>
      }
    }
  </p>
}

// The drawing has each sitting that counts or still might. If chances are short, it also has the
// one that more time would bring in.
view Sittings(goal: Goal, outlook: Outlook, record: Record, plan: List<Line>, on.open: Text) {
  live today = record.today
  live helpful = if outlook.chances <= 1 {
    extensions.sitting_to_name(goal, record.entries, plans.picks(plan), @today)
  } else {
    none
  }

  live drawn = record.entries.filter(entry => {
    goal.counts(entry, @today) or goal.hangs_on(entry, @today) or entry == @helpful
  })

  live others = record.entries.filter(entry => entry.is_current(@today) and not @drawn.has(entry))

  if not @drawn.is_empty() {
    <Timeline goal={goal} entries={@drawn} plan={plan} today={@today} on.open={on.open(value)}/>
  }
  if @drawn.count(entry => goal.counts(entry, @today)) > outlook.chances {
    <small class="muted">
      "Sittings on the same day are one chance, since nobody can sit both."
    </small>
  }
  if not @others.is_empty() {
    <LeftOut goal={goal} entries={@others} today={@today}/>
  }
}

view LeftOut(goal: Goal, entries: List<Entry>, today: time.Date) {
  <details class="left-out">
    <summary>
      "Why {entries.size.with_noun("other sitting doesn't", "other sittings don't")} count"
    </summary>
    <ul class="list">
      for entry in entries key entry.sitting.id {
        <li>
          <div>{sitting_name(entry.sitting)}</div>
          <span class="muted">{why_not_counted(goal, entry, today)}</span>
        </li>
      }
    </ul>
  </details>
}
