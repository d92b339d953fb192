// The question that comes before a night's marks are all rubbed out.
import widgets/dialog
import ./address
import ./game
import ./saves

pub action ask() {
  skip if running

  asked_about = (address.night, copy game.work)
  warning = if game.is_solved { " The night's light will go out." } else { "" }
  pencil = if game.is_trying { ", in ink and in pencil" } else { "" }
  is_confirmed = await dialog.confirm(
    "Start {address.night.day.label} over?",
    detail: "This rubs out all of your marks on this night{pencil}.{warning}",
    accept: "Rub them out",
    decline: "Keep my marks",
    is_destructive: true,
  )

  saves.read_again()
  if is_confirmed and (address.night, game.work) == asked_about { game.start_over() }
}

pub fn withdraw_question() { ask.stop() }
