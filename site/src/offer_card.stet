// One offer, with its count of chances.
import icons { Icon }
import locale
import ../../share/chances { Outlook }
import ../../src/records { ListedOffer, Record }
import ./offer_forms { OfferMenu }
import ./wording { StandingBadge, days_away }

pub view OfferCards(record: Record) {
  for listed in record.offers key listed.offer.id { <OfferCard listed={listed} record={record}/> }
}

view OfferCard(listed: ListedOffer, record: Record) {
  live terms = listed.offer.terms
  live is_running = listed.outlook.standing.is_running

  <article class="card offer" data-standing={listed.outlook.standing.name}>
    <header>
      <Count outlook={listed.outlook}/>
      <div class="about">
        <div class="row">
          <h2>{listed.employer}</h2>
          <StandingBadge standing={listed.outlook.standing}/>
        </div>
        <p class="muted">"{@terms.position} in {listed.city}"</p>
        <p class="goal">
          "Needs "
          <strong>"{@terms.level.label} by {locale.date(@terms.deadline)}"</strong>
          if @is_running { ", {days_away(@terms.deadline, record.today)}" }
        </p>
      </div>
      if record.may_manage { <OfferMenu listed={listed}/> }
    </header>
    if not @terms.note.is_blank() { <p class="note">{@terms.note}</p> }
  </article>
}

view Count(outlook: Outlook) {
  <p class="count">
    match outlook.standing {
      :met => { <Icon name={icons.badge_check}/> <span>"Passed"</span> }
      :closed => { <Icon name={icons.archive}/> <span>"Closed"</span> }
      else => {
        <b>"{outlook.chances}"</b>
        <span>
          if outlook.chances == 1 { " chance left" } else { " chances left" }
        </span>
      }
    }
  </p>
}
