// Approves single entries once a reporter has a full quota of generated names, which all share
// their parts. Generating those takes minutes, so the gate doesn't run this. After `stet build`:
//
//     export PROGRAM=$PWD/tmp/main DATA=$(mktemp -d) PORT=8091 URL=http://127.0.0.1:8091
//     stet run slow/full_quota.stet
import exec
import json { Json }
import web
import /test/support/client { Entries, Entry, Part, approve }
import /test/support/common_names { add_common_names, common_parts, entry_with }

data Near is Json { spelling: Text }
data Flag is Json { subject: Text, near_duplicates: List<Near> }
data Flags is Json { items: List<Flag>, next: Text? = none }

fn last_flag(api: web.Client) -> Flag {
  var page = api.get_json<Flags>("/flags?limit=200")
  while page.next is some(next) { page = api.get_json<Flags>("/flags?limit=200&from={next}") }
  page.items.last() else panic("there's no flag")
}

// No generated name differs from any of these, so each has to be compared with them all.
fn costliest_parts() -> List<List<Part>> {
  marks = "\u{64e}\u{64f}\u{650}".char_list()
  marked = marks.flat_map(a => marks.map(b => Part { name: "م{a}ح{b}مد", spelling: "Mehmet" }))
  seconds = ["أحمد", "حسين", "يوسف"].map(name => Part { name, spelling: "Other" })
  pairs = seconds.map(second => Part { name: "محمد {second.name}", spelling: "Mehmet Other" })
  [
    common_parts,
    marked + common_parts[..1],
    seconds + pairs + marked[..4],
    [Part { name: "محمد شلهون", spelling: "Mehmet Shalhoun" }],
  ]
}

fn main() {
  server = client.start()
  api = client.log_in()
  add_common_names(api, 99_980)

  // Each is sent as a new entry, and as a change to just an entry's parts.
  for number, costly in costliest_parts() {
    entry = entry_with("changed {number}", costly)
    approve(api, Entries { entries: [entry_with("new {number}", costly)] })
    approve(api, Entries { entries: [Entry { ..entry, parts: [] }] })
    approve(api, Entries { entries: [entry] }, replaced: 1)
  }

  // These fill the quota, and only they differ from a part.
  for count in 1..=20 { _ = client.spell(api, "مَحْمَد {"دَرْ".repeat(count)}") }
  approve(api, Entries { entries: [entry_with("poet", common_parts)] })
  flag = last_flag(api)
  if flag.subject != "poet" or flag.near_duplicates.size != 20 { panic("its flag isn't full") }
  _ = exec.stop(server, :term, 10s)
}
