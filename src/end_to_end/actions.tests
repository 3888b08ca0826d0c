// One list of commands, for the tests that try many of them against one hazard.
import server/scenarios { write_file }
import ../helpers { at, howfar, lines }
import ./stores { boot_query, with_boots }

// A command on a store that has the query "boot". The files that it names are `with_inputs`'s.
pub table Action | arguments: Str                         | writes: Bool {
  add            | "add more"                             | true
  add_other      | "add other"                            | true
  seal           | "seal 1970-01-01T00:02:00Z"            | true
  unseal         | "unseal"                               | true
  define         | "define second query"                  | true
  run            | "run boot"                             | true
  compare        | "compare boot --by on.fw"              | true
  drop           | "drop boot"                            | true
  events         | "events"                               | false
  sessions       | "sessions boot"                        | false
  choose_by_on   | "sessions boot --where 'on.x=(none)'"  | false
  choose_by_rom  | "sessions boot --where 'rom.x=(none)'" | false
  explain        | "explain boot"                         | false
  status         | "status"                               | false
  check          | "check"                                | false
}

pub fn writers() -> List<Action> { Action.all.filter(action => action.writes) }
pub fn readers() -> List<Action> { Action.all.filter(action => not action.writes) }

// Its command line, for the store in this folder.
pub fn Action.on(self, folder: Str) -> Text { "{folder} {@arguments}" }

// Two stores count as the same if these command lines print the same for both.
pub fn reads_of(folder: Str) -> List<Text> {
  [Action.status, :events, :sessions, :check].map(action => action.on(folder))
}

pub fn with_inputs(scene: fn()) {
  with_boots(() => {
    _ = howfar("seal {at(15)} --console a")
    write_file("more", lines("a", "on@20 rom@21"))
    write_file("other", lines("a", "kernel@21") + lines("c", "on@0"))
    write_file("query", boot_query)
    scene()
  })
}
