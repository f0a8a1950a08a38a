import calls { Edit }
import server/scenarios
import ../share/exams { SittingDetails }
import ../share/placements { EmployerDetails, Terms }
import ./examples { jlpt_july, sakura }
import ./main { play }
import ./office { Office, open_office, terms }
import ./employers
import ./offers
import ./sittings

with scenarios

type Field = exam | place | employer | city | position

table Letters | first: Str | second: Str {
  plain       | "Aoba"     | "2"
  capital     | "AOBA"     | "2"
  wide        | "Ａｏｂａ" | "２"
}

table Gap  | text: Str {
  space    | " "
  doubled  | "  "
  tab      | "\t"
  wide     | "\u{3000}"
  no_break | "\u{a0}"
}

data Typing { letters: Letters, gap: Gap, is_padded: Bool }

fn Typing.name(self) -> Text {
  padding = if @is_padded { @gap.text } else { "" }
  "{padding}{@letters.first}{@gap.text}{@letters.second}{padding}"
}

// Enters a row that has this name in this field.
fn enter(office: Office, field: Field, name: Str) -> Text {
  match field {
    :exam => office.add_sitting(SittingDetails { ..jlpt_july(), exam: name })
    :place => office.add_sitting(SittingDetails { ..jlpt_july(), place: name })
    :employer => office.cora.send(Server.employers.add(EmployerDetails { ..sakura(), name }))
    :city => office.cora.send(Server.employers.add(EmployerDetails { ..sakura(), city: name }))
    :position => {
      wanted = Terms { ..terms(:n3, "2027-09-30"), position: name }
      office.cora.send(Server.offers.add(office.ana_id, office.sakura, wanted))
    }
  }
}

test "no row is entered twice by typing a name another way" (first: Typing, again: Typing) {
  play(() => {
    office = open_office()
    for field in Field.all {
      _ = enter(office, field, first.name())
      expect enter(office, field, again.name()) fails e and e.message.contains("is already in")
      _ = enter(office, field, "Aoba 3")
    }
  })
}

test "an edit may respell a row's own name, but can't give it another's" {
  play(() => {
    office = open_office()
    (cora, name) = (office.cora, each("aoba 2", "Ａｏｂａ 3"))
    ids = [Field.place, :employer].map(field => {
      _ = enter(office, field, "Aoba 3")
      enter(office, field, "Aoba 2")
    })

    (sitting, employer) = (
      SittingDetails { ..jlpt_july(), place: "Aoba 2" },
      EmployerDetails { ..sakura(), name: "Aoba 2" },
    )
    for reply in [
      cora.post_call(Server.sittings.update(ids[0], Edit.of(sitting, SittingDetails {
        ..sitting,
        place: name,
      }))),
      cora.post_call(Server.employers.update(ids[1], Edit.of(employer, EmployerDetails {
        ..employer,
        name,
      }))),
    ] {
      expect if name == "aoba 2" { reply.status() == 200 } else { reply.contains("is already in") }
    }
  })
}

test "a sitting is the JLPT if its exam has that name, however it's typed" {
  play(() => {
    office = open_office()
    for number, (exam, is_jlpt) in [
      ("JLPT", true), ("jlpt", true), ("ＪＬＰＴ", true), (" Jlpt\u{3000}", true),
      ("JLPT mock", false), ("JLPT N3", false), ("J LPT", false), ("J.TEST", false),
    ] {
      id = office.add_sitting(SittingDetails { ..jlpt_july(), exam, place: "Hall {number}" })
      calendar = office.cora.send(Server.sittings.calendar())
      expect calendar.sittings.first_where(it => it.id == id)?.is_jlpt == is_jlpt
    }
  })
}
