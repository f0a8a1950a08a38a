// A draft of the letter that asks one employer for more time, in Japanese and in English.
import locale
import time
import ../../share/placements { Case, EmployerDetails }

pub type Language = english | japanese

pub data Letter { subject: Text, body: Text }

pub fn draft(language: Language, to: EmployerDetails, cases: [Case], sender: Str) -> Letter {
  match language {
    :japanese => in_japanese(to, cases, sender)
    :english => in_english(to, cases, sender)
  }
}

// The date to ask for, and the exam whose results day it is.
fn requested(case: Case) -> (time.Date, Text)? {
  (try case.date_to_ask(), try case.helpful?.sitting.details.title())
}

fn in_english(to: EmployerDetails, cases: [Case], sender: Str) -> Letter {
  body = """
    Dear {to.contact else to.name},

    Thank you for your offer. The exam calendar leaves too little time for its language condition, so we would like to ask for a later deadline.

    {cases.map(english_paragraph).join("\n\n")}

    Thank you for considering this.

    {sender}
    """
  Letter { subject: "Request for more time to meet a language condition", body }
}

fn english_paragraph(case: Case) -> Text {
  terms = case.listed.offer.terms
  wanted = requested(case)
    .map(((until, exam)) => { "{locale.date(until, :long)} (the results day of {exam})" })

  """
    {case.listed.nurse} ({terms.level.label})
    Present deadline: {locale.date(terms.deadline, :long)}
    Requested deadline: {wanted else "to be discussed once the next exam is announced"}
    """
}

fn in_japanese(to: EmployerDetails, cases: [Case], sender: Str) -> Letter {
  body = """
    {to.name}
    {to.contact else "ご担当者"} 様

    いつも大変お世話になっております。{sender}でございます。
    内定をいただいております下記の者につきまして、試験日程の都合により、日本語要件の期限の延長をお願いしたく、ご連絡いたしました。

    {cases.map(japanese_paragraph).join("\n\n")}

    お手数をおかけいたしますが、ご検討のほど、よろしくお願い申し上げます。

    {sender}
    """
  Letter { subject: "日本語要件の期限延長のお願い", body }
}

fn japanese_paragraph(case: Case) -> Text {
  terms = case.listed.offer.terms
  wanted = requested(case).map(((until, exam)) => "{japanese_date(until)}（{exam}の結果発表日）")

  """
    {case.listed.nurse}（{terms.level.label}）
    現在の期限：{japanese_date(terms.deadline)}
    希望する期限：{wanted else "次回の試験日程が決まり次第、ご相談させてください"}
    """
}

fn japanese_date(day: time.Date) -> Text { "{day.year}年{day.month}月{day.day}日" }
