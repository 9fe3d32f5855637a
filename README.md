# Frozen Catch Grade Clock

Fish on a trawler loses grade while it waits to be frozen, and whenever it warms again. This program tells the factory foreman what grade each lot has, which waiting fish will drop a grade first, and how any lot came by its grade. It's a Stet library with a small command.

A *lot* is a haul, a batch, a block or a pallet. Every minute since hauling costs it points, at a rate that depends on its room's temperature. The sum is its *exposure*, which decides its grade. A lot that's made from others takes the worst exposure among them, and a lost grade never comes back.

## Your first report

Run these two commands in this folder. They build the program and report on the files in demo/, whose figures are made up.

```sh
stet build src/gradeclock/main.stet
tmp/gradeclock demo/policy.json demo/handling.csv demo/temperatures.csv --at 2027-01-05T12:30:00+01:00
```

```text
Grades at 2027-01-05T11:30:00Z

Waiting to be frozen: 3 lots
Lot  Kind   Room       °C  Grade       Spent  Limit  Drops in  Haul  Counted  Missing
H3   haul   deck  missing  Superior       90    240       51m  H3        30m      30m
B1   batch  bin       1.5  Standard      360    480     2h01m  H1      5h30m       0m
H2   haul   deck  missing  Production    510    900     2h11m  H2      3h30m    1h30m

In the freezers and the hold: 1 lot
Lot  Kind    Room   °C  Grade       Spent  Limit  Drops in  Haul  Counted  Missing
P1   pallet  hold  -24  Superior  210.285    240  2d01h32m  H1      5h30m       0m
```

The lot that will drop a grade first is at the top, so here H3 is the most urgent.

- *Spent* is the lot's exposure, and *Limit* is the most that its present grade allows.
- *Drops in* is how long that grade will last if the lot stays where it is, at the room's present rate.
- *Haul* is where the lot's worst fish came from, and *Counted* is the time since that haul.
- *Missing* is how much of that time had no temperature.

Without `--at`, the report is for now. `--all` adds the lots that are used up or finished.

A mistake in a file stops the report, and the command exits with 1. A wrong option exits with 2, and a failed write with 3.

## Writing your own files

The command reads a policy and two logs, and the demo's are shown here in full. The logs are CSV files, which you can keep in a spreadsheet. They may also use semicolons with decimal commas, as a Norwegian spreadsheet does.

Every time needs seconds and an offset, such as `Z` for UTC or `+01:00`, so that a clock change can't repeat an hour. Rows may be in any order, and those with the same time apply from the top.

### The policy

```json
{
  "bands": [
    {"up_to_celsius": -25, "rate": 0.001},
    {"up_to_celsius": -18, "rate": 0.01},
    {"up_to_celsius": 0, "rate": 0.5},
    {"up_to_celsius": 4, "rate": 1},
    {"up_to_celsius": 12, "rate": 2}
  ],
  "cautious_rate": 3,
  "reading_lasts_minutes": 120,
  "grades": [
    {"name": "Superior", "limit": 240},
    {"name": "Standard", "limit": 480},
    {"name": "Production", "limit": 900}
  ],
  "rooms": [
    {"name": "deck", "zone": "deck"},
    {"name": "bin", "zone": "deck"},
    {"name": "freezer", "zone": "freezer"},
    {"name": "hold", "zone": "hold"}
  ]
}
```

- `bands` go from coldest to warmest. Each gives a rate, in points a minute, up to and including its temperature.
- `cautious_rate` applies when the temperature is missing or above every band. It can't be lower than any band's rate.
- `reading_lasts_minutes` is the longest that a reading holds.
- `grades` go from best to worst. Fish keeps a grade until its points are above that grade's limit, and past the last limit it's `below grade`.
- `rooms` gives each room a zone, which is `deck`, `freezer` or `hold`. Fish in a `deck` room is waiting, even if it was frozen before.

### The handling log

Each row says what was done with a lot.

```csv
time,action,lot,room,all_of,part_of
2027-01-05T06:00:00Z,haul,H1,deck,,
2027-01-05T06:30:00Z,move,H1,bin,,
2027-01-05T07:00:00Z,block,K1,freezer,,H1
2027-01-05T08:00:00Z,haul,H2,deck,,
2027-01-05T08:30:00Z,batch,B1,bin,H1,H2
2027-01-05T09:00:00Z,block,K2,freezer,,B1
2027-01-05T10:30:00Z,pallet,P1,hold,K1,
2027-01-05T11:00:00Z,haul,H3,deck,,
2027-01-05T11:15:00Z,add,P1,,K2,
```

| Action | What happens to the lot | Other cells |
|-|-|-|
| `haul` | It comes aboard, and its clock starts | `room` |
| `move` | It goes to another room | `room` |
| `batch`, `block`, `pallet` | It's made from other lots | `room`, and `all_of`, `part_of` or both |
| `add` | Other lots are added to it | `all_of`, `part_of` or both |
| `inspect` | It's found to be of one of the policy's grades, or `below grade` | `found_grade` |
| `finish` | It's landed, discarded or empty, and its clock stops | |

`all_of` lists the lots that are used up, separated by spaces. What's left of a lot in `part_of` stays where it is, and keeps spending. Leave empty any cell that the action doesn't use.

### The temperature log

Each row has a reading, which holds until the room's next one or until it runs out. If the sensor has failed, leave `celsius` empty, and the temperature counts as missing.

```csv
time,room,celsius
2027-01-05T06:00:00Z,deck,5
2027-01-05T08:00:00Z,deck,6.5
2027-01-05T06:00:00Z,bin,2
2027-01-05T08:00:00Z,bin,2
2027-01-05T10:00:00Z,bin,1.5
2027-01-05T07:00:00Z,freezer,-34
2027-01-05T09:00:00Z,freezer,-35
2027-01-05T11:00:00Z,freezer,-35
2027-01-05T10:00:00Z,hold,-24
```

## Recording an inspection

An inspection can lower a lot's grade. To record one, give the handling log one more column, called `found_grade`:

```csv
time,action,lot,room,all_of,part_of,found_grade
2027-01-05T11:00:00Z,haul,H3,deck,,,
2027-01-05T11:10:00Z,inspect,H3,,,,Standard
```

A lot that's found to be worse than its grade takes the grade that was found, with the least exposure that gives it. That's 0.0001 above the limit of the grade before, so H3 gets 240.0001. Its clock runs on from there, and lots that were already made from it don't change.

For spoiled fish, enter `below grade`, spelled as the report prints it. That gives 0.0001 above the last grade's limit. If the policy has its own grade of that name, that one is meant.

Finding the grade that a lot has changes nothing, even if that's `below grade`. **Finding a better one changes nothing either,** since a lost grade never comes back. In that case the command names the inspection on standard error, and still prints the report.

## A lot's history

`--history LOT` prints that lot's history in place of the report, even if it's used up or finished. If the lot doesn't exist at that time, the command exits with 1.

```sh
tmp/gradeclock demo/policy.json demo/handling.csv demo/temperatures.csv --at 2027-01-05T12:30:00+01:00 --history H2
```

```text
History of H2 at 2027-01-05T11:30:00Z
Lot  Kind  Room       °C  Grade       Spent  Limit  Drops in  Haul  Counted  Missing
H2   haul  deck  missing  Production    510    900     2h11m  H2      3h30m    1h30m

Path of its worst fish: 1 stay
From                  Lot  Room  Warmest  Counted  Missing  Points  Total
2027-01-05T08:00:00Z  H2   deck      6.5    3h30m    1h30m     510    510

Lost on that path: 2 grades
Grade     Lost at               Lot  Room
Superior  2027-01-05T10:01:00Z  H2   deck
Standard  2027-01-05T11:21:00Z  H2   deck

Made from: 1 haul
Haul  Hauled at
H2    2027-01-05T08:00:00Z

Went into: 2 lots
Lot  Kind    Room   °C  Grade       Spent  Limit  Drops in  Haul  Counted  Missing
B1   batch   bin   1.5  Standard      360    480     2h01m  H1      5h30m       0m
P1   pallet  hold  -24  Superior  210.285    240  2d01h32m  H1      5h30m       0m
```

- **The path** runs from the haul that the report names until the report's time, or until the lot was finished. Each row is a stay: an unbroken run of minutes charged to one lot in one room. *Warmest* is the highest temperature that one of them was charged by. *Counted*, *Missing* and *Points* are the stay's own, and *Total* is the exposure at its end. An inspection that changed the exposure is a stay of its own, with no minutes. Its *Warmest* says `inspected`, and its *Points* is the change.
- **Lost at** is the first whole minute at which the total was above the grade's limit. The lot and room are those of the minute that took it over. A grade that an inspection cost was lost in the inspection's own minute, lot and room.
- **Made from** has every haul whose fish is in the lot, worst or not, in the order hauled.
- **Went into** has every other lot that has received its fish, in the order they were made. Those that are used up or finished are listed only with `--all`, but the fish is always followed through them.

## Limits and rare cases

### What a report can't know

- The command saves nothing, and starts afresh on each run. So correcting a file, or adding a late row to it, can change a grade either way.
- *Drops in* assumes that readings keep coming, even if the present one is about to run out.
- If a log doesn't end with a line ending, the command says on standard error that it may be cut short, and names the file and its last line. That line is still read like any other, and the exit code doesn't change. **A cut between two rows can't be noticed.**

### Sensors

- A room has one sensor. If it gives several temperatures in one minute, the costliest stands, even after that minute, or the later of two that cost the same.
- A minute with an empty reading is missing. If that's the minute's last reading, the room stays missing. Otherwise the sensor has recovered, and the minute's costliest temperature stands from the next minute. It runs out when any reading of that minute would.
- Some sensors give -127 when they fail, so **a reading below -100 °C counts in every way as an empty one,** also in a live feed. One below absolute zero is refused. Any other reading is believed, however unlikely it is for its room.

### Numbers and names

- Numbers have at most four decimal places. A rate is at most 100,000 and a limit at most 10^14, which keeps every sum exact. Neither can be negative, and no temperature can be below absolute zero.
- A policy's band temperatures and grade limits must rise strictly, but its rates needn't. Its grades and its rooms need distinct names.
- Names are compared exactly. A lot's name in a log is one word. It can't be used again, or given twice in one mix.
- Seconds put rows in order, but time is charged in whole minutes. A minute is charged to the room that the lot ends it in, so a visit that starts and ends within one minute costs nothing.

### The form of a log

- Lines end in LF or CRLF. **A lone CR doesn't end a line.** It's refused, except within quotes, where it's part of the cell. So two ditto marks (") can hide a row that only a lone CR separates from the one before.
- A row or a header is one line, so a note can't have several. A quoted cell that isn't closed on its own line is refused.
- A log needs all of its columns but `found_grade`, in any order, even if it has no rows. **Columns with other names are ignored,** even one called `part_of2`.
- Text under a blank heading is refused, and blank cells there are fine. A row with too many or too few cells is refused. So is a heading that's given twice, even a space, unless it's empty.
- The header decides the separator, which may be a comma, a semicolon, a tab or a bar. Only semicolons go with decimal commas, and they need them.
- A `celsius` may begin with a typographic minus (−, U+2212), which the report prints as a hyphen. Anywhere else, such as in a name, that character is left as it is.
- Each log is read as UTF-8 if the whole file is valid UTF-8, and otherwise as Windows-1252, which a spreadsheet on Windows saves. No other encoding is read. The policy and the report are always UTF-8.

## The library

Add this folder to your own project with `stet add DIR trawler/gradeclock`. The library reads no file or clock. To do the command's work, read the logs with `logs`, replay them with `journal.replay` and lay out the result with `report.render`.

To follow a live feed, tell a `Factory` what happens. This example works with the demo's policy:

```stet
import trawler/gradeclock { Factory, Ingredient }
import trawler/gradeclock/outlook { Standing }
import trawler/gradeclock/policy { Policy }

pub fn waiting_after_an_hour(policy_json: Str) -> List<Standing> {
  var ship = Factory.new(Policy.parse(policy_json), 0)  // Times are minutes since 1970.
  ship.record_temperature("deck", 5)
  ship.haul("H1", "deck")
  ship.advance(60)
  ship.repack("K1", :block, "freezer", [Ingredient { lot: "H1", is_used_up: false }])
  outlook.first_to_drop(ship, :waiting)
}
```

`history.of(ship, "K1")` gives a lot's history as data, from a live factory or a replayed one, and `report.render_history` lays it out. For that, a factory keeps every haul, move and mix, each inspection that cost a grade, and each change in a room's temperature.

`ship.inspect("K1", "Standard")` records an inspection. One that finds a grade which the lot has already lost doesn't fail, and is added to `ship.overruled`. An exposure's `inspection_points` is the part of its points that inspections added.

## What's proved

Stet's prover has checked that exposure never goes down, that a mix takes its worst ingredient's exposure, and that every minute since hauling is counted once. The lists below say exactly what's proved, and they hold for every policy.

**Of a `Factory`,** for every call that returns:

- A lot's exposure never goes down, and more exposure never gives a better grade. So a lost grade stays lost.
- A mix (a new batch, block or pallet, or a lot that's added to) has exactly the worst exposure among its ingredients, with that ingredient's haul and minutes. In a tie it takes the first one's, and a lot that's added to keeps its own. What's used up is finished in that minute, and what's left over stays where it was.
- An inspection is accepted if its lot is aboard and its grade is in the policy or is `below grade`, and is refused otherwise. Unless the policy has a grade of that name, fish that's found to be `below grade` is then past every limit. Finding a worse grade gives the lot the least exposure for that grade. Finding the same or a better grade leaves the lot as it was, and a better one is noted in `overruled`. The lot keeps its room, haul and minutes, and no other lot changes, even one that was made from it.
- A lot's counted minutes equal the time from its haul until now, or until it was finished. As time passes, each lot aboard pays for each minute once, at its room's rate. A move costs nothing.
- No action moves, stops or charges a lot that it doesn't name, and a reading changes no lot. A finished lot never changes, and a refused action changes nothing.
- A minute with no temperature is counted as missing and costs the cautious rate, and no measured minute costs more. Whatever its path, a lot has paid at least that rate for each of its missing minutes.
- A reading below -100 °C leaves the factory just as an empty one does, so it counts as empty in these rules. Any other temperature is believed.
- If a room has several temperatures in one minute, the costliest stands, or the later of two that cost the same. So a cold reading never hides a costlier one from its minute.
- Once a room has been read, its temperature is missing in just three cases: during a minute with an empty reading, from a minute that ended with an empty reading until the next reading, and when its latest reading has run out.

**Of the standings,** which are the report's rows before they're laid out:

- Each has its lot's own kind, room, temperature, exposure, haul, and counted and missing minutes.
- A lot is given the best grade whose limit it hasn't passed, and at a steady rate, its forecast is right to the minute.
- The waiting list has exactly the lots that are aboard and outside the freezers and the hold, each once. The first to drop is at the front, and ties are in the order that the lots were made.

**Of a history,** for every call that returns:

- Every lot has one, with the same standing as in the report.
- Its stays run from the time of that standing's haul until now, or until the lot was finished, without a gap or an overlap. An inspection has points and no minutes, and every other stay has at least a minute. Their points, minutes and missing minutes add up to the lot's, and each total is the sum of the points so far.
- It lists just the grades that the lot has lost, best first.
- A `Factory` records every haul and mix that it accepts. *Made from* and *Went into* name just the hauls and lots that those mixes connect, with fish only travelling forward in time. Each is named once, in the order hauled or made. So the two lists agree: another lot is made from a haul exactly when that haul went into it, counting finished lots.

**Of a replay,** which gives the logs' rows to a `Factory` once they've been read:

- Each row up to the report's time is applied once, in its own minute and in time order, with ties in the order given. Applying a row changes no lot or room that it doesn't name. A replay fails only if the factory can't take one of those rows.
- Given two reports on the same rows, the later one has a standing for every lot of the earlier one, and never with less exposure or a better grade.
- Replaying and laying out the report never panic, so no sum overflows. That leaves out running out of memory.

## What's only tested or checked

The proofs start at the parsed rows and stop at the standings and histories. Reading the files and the options, handing them to the library, and the printed text are only tested, including the notes on overruled inspections and on logs that may be cut short. So is the absence of panics in reading, in making or laying out a history, and in a `Factory` that you call yourself.

A replay is proved to give each mix the worst exposure in its row. That it passes on every ingredient, in the row's order, is only tested. The command's *Made from* and *Went into* depend on that, and so does the haul that a mix takes in a tie.

Of a history, these are only tested: which lots and rooms its path goes through, which inspections are on it, how its minutes and points are shared among them, their warmest temperatures, when and where each grade was lost, and leaving out finished lots without `--all`.

A policy's own rules are checked at run time, when it's read or built.

The main tests run the whole command on generated policies and trips, with and without inspections. They compare each report, and every lot's history, with those of a model that counts a minute at a time. They also compare later reports with earlier ones.

Other tests give the command files with mistakes in them, such as a stray quote or a log that's cut short. Scripts try the built program on a full disk, and on a six-week trip with 600,000 readings. One more adds the library to another project.

To run the proofs and then every test, use `stet prove --thorough` and `stet test --thorough --scripts`. AGENTS.md says where each subject is tested, and NOTES.md has the other rules.
