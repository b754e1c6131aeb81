// The alerts and the old silences that runs start with.

pub fn json_list(items: [Text]) -> Text { "[{items.join(", ")}]" }

// The five alerts that README.md uses.
pub const example_alerts: [u8] = embed "../../examples/alerts.json"
pub const greeting = "Loaded 5 firing alerts. Type a matcher such as service=billing, or help.\n"

pub const billing_alerts: Text = json_list([
  `{"labels": {"service": "billing", "zone": "east", "host": "db-1"}}`,
  `{"labels": {"service": "billing", "zone": "west", "host": "db-2"}}`,
  `{"labels": {"service": "billing", "host": "db-3"}}`,
])

pub const billing_and_search_alerts: Text = json_list([
  `{"labels": {"service": "billing", "zone": "east", "host": "db-1"}}`,
  `{"labels": {"service": "billing", "zone": "west", "host": "db-2"}}`,
  `{"labels": {"service": "billing", "host": "db-3"}}`,
  `{"labels": {"service": "search", "zone": "west", "host": "web-1"}}`,
])

// One zone is empty, and one is missing.
pub const empty_zone_alerts: Text = json_list([
  `{"labels": {"service": "billing", "zone": "east", "host": "db-1"}}`,
  `{"labels": {"service": "billing", "zone": "", "host": "db-2"}}`,
  `{"labels": {"service": "billing", "host": "db-3"}}`,
  `{"labels": {"service": "search", "zone": "west", "host": "web-1"}}`,
])

pub const instance_alerts: Text = json_list([
  `{"labels": {"service": "billing", "zone": "east", "instance": "db-1.prod:9100"}}`,
  `{"labels": {"service": "billing", "zone": "west", "instance": "db-1.prod:9187"}}`,
  `{"labels": {"service": "billing", "instance": "db-10.prod:9100"}}`,
])

pub const last_week = """
  \{
   "id": "7d8eb77e",
   "status": \{"state": "expired"},
   "comment": "last week",
   "createdBy": "dba",
   "startsAt": "2026-12-31T21:00:00.000Z",
   "endsAt": "2026-12-31T23:00:00.000Z",
   "matchers": [
    \{"isRegex": false, "name": "service", "value": "billing"},
    \{"isEqual": true, "isRegex": true, "name": "instance", "value": "db-1\\\\..*"},
    \{"isEqual": false, "isRegex": false, "name": "zone", "value": "west"}
   ]
  }
  """

pub const db_silence: Text = `{"matchers": [{"name": "host", "value": "db-.*", "isRegex": true}, `
  + `{"name": "zone", "value": "east", "isRegex": false, "isEqual": false}]}`

pub const broad_silence: Text = `{"matchers": [{"name": "zone", "value": ".*", "isRegex": true}, `
  + `{"name": "zone", "value": "east", "isRegex": false, "isEqual": false}]}`

// The same matchers, as they're typed and in a line of JSON.
pub const awkward_matchers: Text = `path^="\\.+*?()|[]{}^$-/é", "a b"="db.*", `
  + `note!="\"x\"\u000a\u200b\U000e0041🔥", zone^="", team=""`

pub const awkward_json: Text = `{"matchers":[`
  + `{"name":"path","value":"(?s)\\\\\\.\\+\\*\\?\\(\\)\\|\\[\\]\\{\\}\\^\\$-/é.*",`
  + `"isRegex":true,"isEqual":true},`
  + `{"name":"a b","value":"db.*","isRegex":false,"isEqual":true},`
  + `{"name":"note","value":"\"x\"\u000a\u200b\udb40\udc41🔥","isRegex":false,"isEqual":false},`
  + `{"name":"zone","value":"(?s).*","isRegex":true,"isEqual":true},`
  + `{"name":"team","value":"","isRegex":false,"isEqual":true}],`
  + `"startsAt":"2096-02-28T12:00:00Z","endsAt":"2096-03-01T12:00:00Z",`
  + `"createdBy":"night \"shift\"","comment":"a\u200f b\\c"}`
  + "\n"
