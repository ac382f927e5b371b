# surge

A library for a C daemon. It decides whether a storm surge forecast should wait for late inputs, start with older substitutes or be rerun when better data arrives. The daemon keeps the files, the models and the clock, and the library orders starts, cancellations and publications.

## Try it

    stet release surge.stet --lib c -o out
    cc -O2 -iquote out hosts/c/demo.c out/surge_rt.c out/libsurge.a -pthread -o out/demo
    out/demo

[hosts/c/demo.c](hosts/c/demo.c) is a small daemon to start from. Here's part of its simulated morning:

    03:00 START run 1 for 00:00
    03:20 got wind of 00:00
    03:45 PUBLISH run 1 for 00:00
            substitute: wind of 18:00
            substitute: Rhine flow left out
    03:45 got sea state of 18:00
    03:45 START run 2 for 00:00

## Calling it

out/surge.h describes every type and call. Times are in **microseconds**, and moments count from 1970 in UTC.

| `surge_Decider_…` | When to call it |
|-|-|
| `new` | At startup, with the timetable, the stations and the weights. |
| `restore_published` | Next, for **every** published edition of a forecast that may still be open, **in the order that they were published.** The last one restored counts as what the public sees. The latest isn't enough, since a requested rerun could then bring back older inputs than an earlier one had. |
| `set_computers` | At startup, and whenever the number changes. Each computer holds one run, and there may be none. The number takes effect at the next decision. A new decider has no limit, so **give it again after a restart.** |
| `input_arrived`, `input_removed` | For each sea state, wind field, gauge series or river series. Include the sea states that runs save, and at startup those on disk, in the order that they came. |
| `request_rerun` | To run a forecast again that's published or running, as after a correction to a file or a repair to the model. Give its starting hour and the time now. It's refused as `not_open`, or else as `unpublished` if it's neither. A new decider knows of no requests, so **ask again after a restart.** |
| `run_finished` | When a run succeeds. It returns the order to publish, with the list of substitutes. |
| `run_failed` | When a run fails, or can't be started. |
| `decide` | After each batch of reports, and at the `wake_at` that it last gave. It returns the starts and cancellations, and says which forecasts are waiting, queued, blocked, overdue or out of time. |

Each order is given once, and counts as carried out. So save a publication's inputs before you publish it, to restore them after a restart, and keep trying if publishing fails. Stop trying once a later edition for that period is ordered, or the older one could overwrite it.

Four things can catch you out:

- **Being on time takes computers enough** for every forecast to start at its last launch. Neither waiting for inputs nor starting over looks ahead to a queue.
- **Report wind files joined** if they meet in mid-hour, or hold one time step each. Each hour has to lie within one file, or the forecast stays blocked.
- **Leave the starting hour of the run that saved a sea state out of its span,** or that forecast can be rerun from its own output.
- **Stations' weights add up,** so choose their total with the wind's weight in mind. Fifty gauges at a weight of 2 outweigh wind at 60.

Free a decider, a decision and a publication with their `surge_drop_…` functions. Use a decider from one thread at a time. Bad settings and reports are refused with a reason. A value that's outside its type, such as an unknown `kind` or a time more than 18,000 years from 1970, aborts the process unless the call is inside `surge_TRY`.

The library remembers the inputs of each forecast's latest edition, and of any earlier one that had a newer input. With one edition kept for each, that's about 15 MB a year, for four 48-hour forecasts a day with 50 stations.

Report files as removed once they're of no more use, since each report searches all that are known. Reporting 7,000 files takes 0.02 s, 50,000 take a second, and 200,000 take about a minute.

## How it decides

Each source has a normal age, and an input that's older than that at the starting hour is a *substitute*. Each also has a weight: the minutes of waiting or computing that it's worth to get an input that's an hour newer. So the ages of a run's inputs add up to an amount of time, which can be set against the time that's left. At a weight of 10, a gauge that's three hours behind is worth 30 minutes. Gains are exact, for every span and weight, and a wait is rounded just once, down to a whole microsecond.

| A forecast that's | Is |
|-|-|
| not yet started | started as soon as it needs no substitutes. Otherwise it waits, from its starting hour, as long as the late inputs are worth, but not past its *cutoff*. That's usually its *last launch*: the time it's due, less a run and a margin. |
| running | started over if newer inputs are worth more than the time it has run. If nothing is published yet, that stops after its cutoff. For a rerun, it stops once a whole `run_time` has been thrown away. |
| published | rerun if newer inputs are worth at least a whole run, or if that's requested. But never with files that are strictly older than one of its editions had. |
| pausing after a failure | tried again after `retry_after`, whether or not it's published. The pause ends early if it reaches the last launch, or the *last chance*: the time it's due, less a run. A failure at or after the last chance gets its whole pause. |

While no sea state reaches the next starting hour, the next forecast needs the one that this run will save. So the cutoff is then the next forecast's last launch, less a run, if that's sooner. Ranks and pauses still go by a forecast's own last launch. **This looks only one forecast ahead,** so in a chain of forecasts that each need the last one's sea state, the third can still be late.

### Setting wind aside

After an unpublished forecast's second reported failure, and each even-numbered one, the failed run's newest wind file is *set aside*, with any equally new that the run used. That forecast's runs then get the best of the other files, and start over only for those. If the others aren't enough for a run, nothing is left out. The retry comes just when it would have anyway. The files come back at the forecast's next failure, or when it's published, so it may then be rerun with them. Other forecasts are unaffected, and a new decider counts from zero.

**This is a guess.** It doesn't cover a run that hangs, or a bad file of another kind. Nor does it cover bad wind that isn't the run's newest, or whose stand-in is bad too. If the daemon can tell which file is to blame, it should report that as removed.

### Requesting a rerun

While a request stands, its forecast is worth a rerun whatever the gain. The run gets the best files there are when it starts, and ranks, queues, pauses and starts over like any rerun. It's published even if it gains nothing. The request stands until a run that was ordered after it has finished, so it outlasts failures and cancellations, and a run that's already under way is followed by another. One run answers all the requests made before it was ordered.

A request is also accepted during a forecast's first run. That run carries on, and the request brings no orders of its own until the forecast is published. So if the run fails or starts over, the one that takes its place answers the request.

The forecast is `blocked` if the files aren't enough for a run. **It's also blocked if they're strictly older than those of one of its editions,** which means that none is newer and at least one is older or missing. The need's `oldest_as_of` then says how new a file would do. Report a correction with the same `as_of` as the file that it corrects, and the run starts.

So if bad wind has been removed and only older wind is left, a request waits for the correction only while nothing else is newer. **One new gauge reading is enough for the older wind to be run and published.**

### Sharing computers

A forecast *wants* a computer if it has no run, and the table above would start it now. Such forecasts, and the runs under way, rank in four groups, from first to last:

| Group | It's | First in the group | It may displace |
|-|-|-|-|
| urgent | unpublished, its last launch has come, and its run began, or would begin, before it's due | the earliest period | any run that isn't urgent |
| early | unpublished, and its last launch hasn't come | the earliest period | a rerun |
| behind | any other that's unpublished | the latest period | a rerun |
| rerun | published | the latest period | nothing |

Each decision first cancels stuck runs. If there are still more runs than computers, it *displaces* the last-ranked until they fit, which cancels them with the reason `displaced`. Then each forecast that wants a computer, in order of rank, takes a free one, or else displaces the last-ranked run if it may, or else is `queued`. Its outlook then gives its place in the queue, from 1.

## What's proved

The terms are defined in [rules.stet](rules.stet) and [terms.stet](terms.stet). The claims are about calls that return. They take the daemon's word for its files and its clock, and suppose that it carries out each order. Those about open forecasts, accepting requests, pauses, giving way and wake-up times are for the years 1970 to 9999.

Several rules share a gap: **"by the weights" means by the library's own sums,** which are only tested.

The rules:

- **Files.** A decider's list of files is just what was reported and not removed, in order of arrival. Every sound report is accepted, and one that's refused leaves the list alone.
- **Sea state and wind.** Every run that's ordered has a sea state that reaches its starting hour, and wind for every moment of its span, from that list.
- **The right file.** Each input of a run is the newest that will do from its own source, and of equally new ones, the last reported. A station is only left out if no file will do. Wind that's set aside for the forecast is passed over, just if the other files are enough.
- **Setting wind aside.** Just the files named above are set aside, from an unpublished forecast's even-numbered failure until its next failure or its publication, and only for that forecast. That doesn't block or delay it. If it has files enough, and isn't running, pausing or queued, it waits no longer than its late inputs are worth by the weights, with all the files counted.
- **No older replacement.** No publication has strictly older inputs than any earlier edition for its period, whatever the weights, and whether or not it was requested. Inputs aren't strictly older if even one is newer, so an edition may still have older wind than the last.
- **Restarts.** That rule holds after a restart for each edition that's restored, if the settings are the same. Any publication's inputs are then accepted, in any order. Restoring an edition has the same effect on reruns as publishing it had: files are then weighed against it, and held back just if they're strictly older than it or an earlier one. So with the editions restored in order, files are worth a rerun just if they were before. Restoring under other settings is only tested, and a station or an hour that's no longer needed isn't protected.
- **Substitutes.** A publication has the plan that its start order gave. It lists every input in that plan that was missing or older than normal, and nothing else. That it lists each just once is only tested.
- **Runs.** They're only started for open forecasts. Their numbers rise, and none is below `first_run`. A period never has two under way, and only a run that's under way is canceled.
- **Publishing.** A run that was canceled, has failed or was already reported isn't published. Any other that finishes is, with two exceptions: its inputs are strictly older than an edition's, or it wasn't requested and is no better by the weights than what's published.
- **Computers.** A daemon that carries out the orders in turn never starts a run without a free computer, and no decision leaves more runs than computers. Only `set_computers` changes the number. With no limit, nothing is queued or displaced.
- **Giving way.** A forecast is only queued if every computer is in use, by runs that it may not displace. So nothing unpublished is queued while a rerun is under way, and nothing urgent while a run that isn't urgent is. No forecast that ranks after it got a computer in that decision. A run is only displaced if that decision leaves every computer with a run that outranks it, and each forecast that got a computer was allowed to displace it.
- **On time.** After `decide`, every open forecast that has a sea state and a wind file for each hour is published or running, or else `wake_at` is no later than its last launch. From then on, only the queue or the pause after a failure holds it up. In a pause, the daemon is woken within `retry_after`, unless the forecast will have closed. After its last launch, an unpublished forecast's run is only canceled for reaching `run_limit`, or by being displaced.
- **The next forecast.** While no sea state reaches the next starting hour, an unpublished forecast that isn't pausing or queued doesn't wait past the next one's last launch, less a run, and the daemon is woken in time. Nor does its run start over after that.
- **Reruns.** An open, published forecast *needs a run* if a request stands, or the best files gain at least `run_time` by the weights. Those files must also be enough for a run, and not strictly older than an edition's. After `decide`, each forecast that needs a run is running, queued, or pausing after a failure.
- **Requests.** One is accepted just if its forecast is open, and either published or running, and a refusal has the right reason and changes nothing. It stands until a run for that forecast that was ordered after it finishes, and no longer. Meanwhile the outlook never says settled, but the forecast may close with the request unanswered. A new decider knows of no requests.
- **Extra editions.** Each edition that's no better by the weights than the last uses up a request for its period. Until a request is accepted, or an edition is restored after a better one, nothing that's better by the weights is held back for being strictly older.
- **Overdue.** The daemon is woken by the time an open, unpublished forecast is due. From then until it closes or is published, its outlook says that it's overdue. No outlook says so wrongly.
- **Waking.** `wake_at` is after `now`, and no later than the next starting hour or the time limit of any run that's under way. No decision leaves a run more than `run_limit` to go, even if the clock was set back.
- **Pauses.** A failure pauses its own period, published or not, and leaves other pauses alone. No run is under way for a period while it pauses, and a decision never leaves more than `retry_after` of a pause to go, even if the clock was set back. Every failure gets some pause, which ends just as the table above says. A decision never lengthens it, and only shortens it if the clock was set back. A new decider knows of no pauses.
- **Retries.** If a run fails before its last chance, the pause is over by then. That also holds if a decision in the pause finds the clock set back to before the last chance. An open, unpublished forecast needs a run if it has files enough. For any forecast that needs one, and isn't running or queued, the daemon is woken by the last chance. The first decision after the pause starts or queues that run, though an unpublished forecast may still wait for inputs until its last launch.

## What's only tested

- The size of each gain, and that it's exact. That decides how long a forecast waits before its last launch, and whether starting over or a rerun is worth it.
- That nothing starts over, or is rerun without a request, for too small a gain, and that a rerun is left to finish in the end. So it's partly by tests that a request leads to one extra edition at most. That count leaves out reruns that gain enough by themselves, such as one that only gains because the requested edition was worse.
- That a request brings no orders until its forecast is published.
- That without a request, the rest of each answer is as it was before there were requests.
- That a run doesn't start over for wind that's set aside, and that a forecast gets out despite wind that crashes the model.
- That the next forecast is on time, if it only lacks this one's sea state.
- That no run is started with files too old to be published.
- That the daemon is woken just when a pause ends, and not only within the limits above.
- The rest of an outlook's activity, including its place in the queue, and the reason given for a refusal other than a request's, or for any other cancellation.
- The sequence of the orders, and that with computers enough, every answer is the same as with no limit.
- Just which settings and records are refused.
- The C interface, by a caller that runs a year of forecasts, with no limit and on one computer, and checks for leaks.

Besides examples, the tests have a daemon that meets random arrivals, losses, failures, restarts, clock changes, requests and shortages of computers. It compares every order, outlook and wake-up time with plain models of the [weights](tests/daemon/model.tests) and the [queue](tests/daemon/rota.tests), for forecasts that are one, three or six hours apart and one set of weights. Other tests draw at random the [settings](tests/restarts.tests), the [spans and weights](tests/gains.tests), [wind that crashes the model](tests/crashes.tests), [corrections](tests/requests.tests), and [pairs of forecasts](tests/next.tests) of which one needs the other's sea state. [Some](tests/pauses.tests) follow a model that always fails, with random pauses and margins.
