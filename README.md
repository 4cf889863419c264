# Park or Drop and Go

A Greek island airport's summer parking book. A handling agent asks for a private flight's arrival and departure, and gets a stand for the whole stay. If none is free throughout, they're offered one short stop to drop off the passengers and another to collect them, and can convert the pair if a full stay opens. A request or a booking can also join a waiting list, which books freed room for whoever asked first and mails their agency. A coordinator lists and closes the stands, sees the whole apron, and moves aircraft between stands. Closing a stand moves or cancels the bookings in its way in one step, once they've seen what it would do. NOTES.md has the rules, and the questions that the spec left open.

## Starting it

    ADMIN_EMAIL=you@example.com ADMIN_PASSWORD=a-long-password stet run --watch

Open http://127.0.0.1:8081 and sign in. List the stands under Stands, and add an agency under People. Agents join by themselves or are invited, and can use the book once they're put in an agency. `stet run` prints the mail that it would send. An admin can make others coordinators, and can demote or disable any other admin. The tests and `--watch` need Node 22.15 or later.

    stet prove              # proves the claims
    stet test --scripts     # runs the tests, and then the built server

## Limits
- The book can't know where an aircraft really is. Canceling, or giving a new arrival, while a stop is under way needs a tick to say that the aircraft isn't on its stand. The book takes the person's word for that, and records whose it was.
- A parked aircraft moves only to a stand that's free for its whole stop, including the part that has passed. Otherwise, end the visit and book the rest as another.
- A closure never shortens a stay. One that it overlaps by a minute is moved or canceled whole, so change that booking first if it should only leave earlier.
- Confirming a closure sends back its whole list, and a call can be 2 MB, which is some 5,000 full stays, or fewer pairs. Beyond that, close the stand in parts. Moving 1,000 bookings takes 0.3 s, and 4,000 take 5 s.
- No agency is limited, so one could book every stand. A coordinator can cancel its bookings one at a time, and shut its agents out.
- An aircraft makes no other visit between its own two stops. Book those as separate short visits instead.
- An aircraft can have several requests waiting for the same times. Once one is booked the others are passed over, but canceling that booking lets the next be served, so withdraw them first.
- A mail from the waiting list or about a closure can arrive twice or out of order. The booking that it links to is always up to date.

## What's proved
The proofs take the store's word for what it does, and say nothing of a call that panics. They start from moments, so turning typed Greek times into those is only tested.

**Every change that the server can make** keeps these, which are also tested before each is saved (src/state.stet):
- Two aircraft never have the same stand at the same time.
- An aircraft is only given a stand that's wide and long enough for the size that its agent entered, is open, and allows a stop of that length. Every stop that isn't over stays on a stand that's large enough for the size that its booking has now.
- A booking gets two short stops only if no stand is free throughout, and each lasts just its stand's shortest stop. That leaves out a pair that keeps its times and size, as in a move, and a new size or pick-up for one that has landed. For a booking that the caller may change, it's enough that no stand was free as the change began, since serving the list may then free one.
- A booking that's canceled or over is never changed or revived, and none is given an arrival or a departure that has passed.
- Only its own agency or a coordinator changes a booking, except to give it just the size and times that its waiting entry asks for, and a pair only if that agreed to one. No booking is erased or given to another agency, and its history is only added to.
- Only a coordinator changes the stands, the agencies, or who works for which.
- Only its own agency or a coordinator makes or changes an entry, except to record that it has been served. An entry is never edited or erased, and never changes once it has ended.

A booking has a full stay or both of its short stops, since its type can't hold just one (share/plan.stet).

**Booking, and what's done afterward** (src/parking.stet and changes.stet). None of these touches another booking. This part and the next two are about the call itself, and the waiting list is served just after it.
- A request or a change is saved whenever the search finds the times that the agent accepted, unless it's past, over 30 days long or over a year ahead, isn't theirs to make, gives a pair nowhere to wait, or overlaps the aircraft's other visit. A change also needs the booking to be current, and as the agent saw it, and a new arrival needs the tick if a stop is under way. A refusal changes nothing. The saved stops and size are proved, and the flight's details are only tested.
- Once a visit has begun, a new departure or size leaves an aircraft that's due on a stand on that stand. One that's away keeps its drop-off, and isn't given a pick-up that has already begun. If the departure is the same, and the new size fits every stop that isn't over, the stops stay as they are.
- Canceling, changing and converting never take away the stand of a stop that's under way, unless the call says that the aircraft isn't on that very stand. That's claimed of those three, and not of an export that's added later. The box itself, and the history's line about it, are only tested.
- The search gives a full stay whenever a stand is free throughout, and gives nothing only if no pair of shortest stops would do (src/apron.stet). Changing anything but the times or the size leaves the stops alone.
- Converting succeeds exactly when the pair is as its agency or a coordinator saw it, its drop-off isn't over, and a full stay is open. Once the aircraft has landed, that has to be on its own stand. It keeps the arrival, the departure, the size and the flight, and a refusal changes nothing.
- A cancellation by its agency or a coordinator succeeds until the departure, if the booking is as they saw it and any stop that's under way has the tick, and gives up the whole booking. A move changes just the stand of one stop. It succeeds exactly when a coordinator makes it, the booking is as they saw it, the stop isn't over, and the stand has room for all of it. For converting, canceling and moving, "as they saw it" means its stops, its registration and its size.
- The opening that the first screen works out for a pair is the one that converting would give (src/opening_proof.stet). Gathering those into a list is only tested.

**What an agent is shown agrees with what they can save,** for both requests and changes (src/promises.stet). This compares the exports themselves, on the same book at the same moment, so the stops that the search leaves out as too far away can't change an offer or the first suggestion.
- Accepting an offer gives just those stops, and nothing can be saved for times that got no offer. That takes the same registration and agency, somewhere for a pair to wait, and the tick if the quote asks for one.
- Each suggestion can be booked as shown, given the same registration and agency, somewhere for a pair to wait, and the tick if a stop is under way.
- If any times within reach could be saved, the first suggestion is at least as near. That leaves out the questions that NOTES.md gives no suggestions. Which others follow the nearest, and the words of a refusal, are only tested.

**An agent learns nothing of another agency's aircraft or entries** (src/privacy.stet). Take two books that differ only in other agencies' entries, and in their bookings: whose each is, its size, its flight, its history, and any that are canceled. Then an agent gets the same reply or refusal from both, whatever they send, and the books still look alike until the list is served. That covers the quotes, a booking, the lists, the waiting list, the chart, the stands and the agencies, and booking, changing, converting, canceling, moving, joining and withdrawing. That serving shows them no more than stands being taken or freed is only tested. The proof doesn't cover mail, how long a reply takes, what an id tells of when it was made, another booking's id or which two stops make a pair (no export sends either), live updates, the routes for accounts and for editing stands, or an export that's added later. In any export, only one function opens a flight's registration, type, note and history, and only for its agency or a coordinator (src/access.stet). Only serving the list can act for another agency.

**Closing a stand** (src/stands.stet, clearing.stet and clearing_proof.stet). This is about the call itself, and the waiting list is served just after it. A refusal saves nothing because the call is one transaction, which is only tested.
- Only a coordinator sees what a closure would do, or makes one.
- A closure is saved only if the list that was confirmed is what the preview would work out now. Each booking on it is then moved or canceled as it says, no other booking changes, and the stand gains just that closure, with no stop left in its way.
- Only a booking with a stop in the way is touched. A move keeps its times, size and flight, leaves its other stop alone, and is to another stand that has room.
- The choice for one booking is to cancel it exactly if no other stand has room for one of its stops in the way. A booking with a stop under way is only canceled if the call says that the aircraft isn't on that very stand.
- Making that choice for each booking in turn, the choice of the smallest stand, the registration and agency that are shown, the history's line and the mail are only tested.

**Serving the waiting list** (src/serving.stet and serving_proof.stet), which ends every change, even one that's added later. This starts from the saved entries. What joining saves or refuses, when an entry lapses or is ended by its booking, and the test that an entry still matches its booking are only tested.
- No change leaves an entry waiting that could be served, and nor does time passing. An entry could be served if a stand has room for its whole stay, or for a pair that it agreed to, and its aircraft has no other visit then.
- An entry is only served when no older one could be, and never over its aircraft's other visit.
- Serving never cancels a booking or leaves it without stops. It changes one only to the times that its entry asked for, at the same size, and only while both the old and the new arrival are over two hours away.
- An entry that's given a full stay ends, and one that's given a pair goes on waiting. Which of the free stands it gets, the flight's details, the history's line and the mail are only tested.

## What's checked on every call
- A stand isn't shrunk, closed or retired under a booked aircraft. The search for such aircraft is proved to miss none.
- Only a coordinator sets someone else's name.
- The first booking in an empty book, and the whole book when a release changes this rule, is searched for two aircraft on one stand. That search is proved to miss none. That it passes a good book is only tested.
- A new booking doesn't get an id that an entry has set aside for its own.
- The store gives the bookings in order of departure and then of id, which the proof of privacy rests on.

## What's only tested
Everything else, including the whole page, which size the form sends for a type, Greek time and UTC, signing in, which spellings are the same registration, the choice of the smallest stand, and whether a visit that has begun gets the new departure or pick-up that it asks for. The search for a stand is compared with a slow model. So are the suggestions, for both requests and changes, and the answer to a new size or departure once a visit has begun. The waiting list is compared with a clerk who retypes every request into the usual forms, and closing a stand with a coordinator who does it by hand. Four races are simulated in about 200 orders each, and six rival calls are made in all 720 of theirs. The access tests try every export as another agency, and play scenes twice with different secrets. Other scenes cover lost replies, screens that are behind and crashes, and test/season.py books a summer of 2,500 requests and times its screens, its suggestions, and calls with very long texts. With 500 entries waiting, a cancellation there takes about 25 ms, or 0.3 s if it moves 250 bookings in a chain. Closing a stand for that whole summer takes about 0.1 s. A release's start is timed on 12,000 bookings.

The sizes that the form suggests for aircraft types haven't been checked against the makers' manuals, so agents should confirm them. Nobody is mailed when a booking is moved, an entry lapses, or a full stay opens for a pair that isn't waiting. It shows on their screen.

## Finding your way
- share/ has the values that both sides use. Start with plan.stet.
- src/ is the server. apron.stet finds room, nearby.stet finds other times, state.stet has the saved data and its rules, access.stet says who may do what, and parking.stet books and converts. waiting.stet joins the waiting list, entries.stet lists it, and serving.stet serves it. clearing.stet moves or cancels what's in a closure's way. promises.stet, privacy.stet, alike.stet and the three files whose names end in _proof only hold proofs.
- site/src/ is the page, with a file for each screen.

The page uses Stet's data table, combobox, dialog, menus, tabs, toasts and tooltips. The apron's chart is drawn by hand, since there's no part for a timeline, and extra/zoomable would scale its labels along with its hours.

## Putting it online
Stet's pages are experimental, and `stet doc KNOWN.pages` lists their known bugs.

For a hosting service, run `stet release --verify --target x86_64-linux-gnu` and then `stet deploy docker`, which adds a Dockerfile and out/backup. Ship everything in out/, and give it these settings. `stet doc DEPLOY BACKUPS` has the rest.
- HOST=0.0.0.0 serves other machines, and PORT is 8080 by default. HOSTS lists the names that people call it by, separated by commas, such as notes.example.com or a router's nas.lan or nas.fritz.box. The server refuses any other, apart from an address or a local name such as localhost.
- STET_BEHIND_PROXY=https says that a proxy in front of it handles TLS. With no proxy, as on a local network, set it to `none`. Passwords and cookies then travel unencrypted.
- DATA is the folder that it saves in, which has to be on a disk that lasts. After the first start, set DATA_THERE=1, so that it won't start empty if that disk is missing. Back it up with `out/backup --from FOLDER --to NEW_FOLDER`, and never with cp.
- ADMIN_EMAIL and ADMIN_PASSWORD add an admin. Use an address that's yours, since its mail can reset the password. If no admin can sign in, a new address adds another.
- SMTP is the mail relay's HOST:PORT, and SMTP_LOGIN is user:password@HOST if it needs a login. MAIL_FROM is the sender's address, and SITE_URL is where a mail's links lead.
