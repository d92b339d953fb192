// The page's address says which night is showing.
import router
import ./rules/night { Night, address_of }
import ./saves

// An address that names no night carries on from the last visit.
pub live night = Night.parse(query("week"), query("day")) else saves.progress.latest

fn query(name: Str) -> Text { router.query(name) else "" }

// Once the address names the night, it opens the same puzzle for anyone, whatever is marked later.
task name_night_in_address {
  restart on router.url

  if query("week") != "{@night.week}" or query("day") != @night.day.name {
    router.replace(address_of(@night))
  }
}
