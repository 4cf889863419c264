# Park or Drop and Go

A Greek island airport's summer parking book. A handling agent asks for a private flight's arrival and departure, and gets a stand for the whole stay. If none is free throughout, they're offered one short stop to drop off the passengers and another to collect them, and can convert the pair if a full stay opens. A request or a booking can also join a waiting list, which books freed room for whoever asked first and mails their agency. A coordinator lists and closes the stands, sees the whole apron, and moves aircraft between stands. Closing a stand moves or cancels the bookings in its way in one step, once they've seen what it would do. NOTES.md has the rules, and the questions that the spec left open.

## Starting it

    ADMIN_EMAIL=you@example.com ADMIN_PASSWORD=a-long-password stet run --watch

Open http://127.0.0.1:8081 and sign in. List the stands under Stands, and add an agency under People. Agents join by themselves or are invited, and can use the book once they're put in an agency. `stet run` prints the mail that it would send. An admin can make others coordinators, and can demote or disable any other admin. The tests and `--watch` need Node 22.15 or later, and some tests need Chromium.

    stet prove              # proves the claims
    stet test --scripts     # runs the tests, and then the built server

## Limits
- The book can't know where an aircraft really is. While a stop is under way, canceling, giving a new arrival or having a closure move that stop needs a tick to say that the aircraft isn't on its stand. The book takes the person's word for that, and records whose it was. If the aircraft is there, have it towed and move it by hand before closing.
- A parked aircraft moves only to a stand that's free for its whole stop, including the part that has passed. Otherwise a closure can only cancel it, so end the visit and book the rest as another.
- A closure never shortens a stay. One that it overlaps by a minute is moved or canceled whole, so change that booking first if it should only leave earlier. That goes for the pick-up of passengers who have already landed too. The list doesn't say that they have, and their drop-off disappears from the movements.
- A closure's confirmation doesn't show the year, so check that before confirming.
- A closure that cancels a booking also ends its wait for other times, and neither the list nor the mail says so.
- Removing a closure takes one press, and the waiting list can fill the stand at once. To shorten one, add the new closure first.
- Confirming a closure sends back its whole list, and a call can be 2 MB, which is some 5,000 full stays, or fewer pairs. Beyond that, close the stand in parts. Moving 1,000 bookings takes 0.3 s, and 4,000 take 5 s.
- No agency is limited in how much it books or how many calls it makes, so one could book every stand. A coordinator can cancel its bookings one at a time, and shut its agents out.
- The agent books the other airport. This book only records where the aircraft will wait.
- An aircraft makes no other visit between its own two stops. Book those as separate short visits instead.
- An aircraft can have several requests waiting for the same times. Once one is booked the others are passed over, but canceling that booking lets the next be served, so withdraw them first.
- Booking a pair by hand while a request waits for the same times has that entry passed over, so a later one can get the full stay.
- Converting doesn't end a wait for other times, so the list may still swap the full stay for a pair that the entry agreed to.
- If a stand's shortest stop has been raised, a pick-up that's under way can only be stretched to that length or more.
- Searching for SX-ABC doesn't find a booking that was typed as SXABC.
- A mail from the waiting list or about a closure can arrive twice or out of order. The booking that it links to is always up to date.

## What's proved
These limits apply to all of the proofs.
- They're about the server. They start from the size and the times that it's sent, so the page, and turning typed Greek times into moments, are only tested. Nothing proves that a size is right for the aircraft's type.
- They take the store's word for what it does, and say nothing of a call that panics.
- The waiting list is served at the end of every change. The first and last parts below include that. The others describe the book just before it's served.
- What a history's line or a mail says, and who is mailed, are only tested.

**Every change that the server can make** keeps these rules, which are also checked before it's saved (src/state.stet).
- Two aircraft never have the same stand at the same time.
- An aircraft is only given a stand that's large enough, is open, and allows a stop of that length. Until a stop is over, its stand stays large enough, even if the booking's size changes.
- A booking has a full stay or both of its short stops, since its type can't hold just one (share/plan.stet).
- Two short stops are given only if no stand is free throughout, and each lasts its stand's shortest stop. The waiting list may still free a stand in the same step. The rule doesn't apply to moving a pair, or to a new size or pick-up once the aircraft has landed.
- No booking is given an arrival or a departure that has passed, and one that's canceled or over never changes.
- Only its own agency or a coordinator changes a booking, apart from the waiting list giving it what its entry asked for.
- No booking is erased or given to another agency, and its history is only added to.
- Only a coordinator changes the stands, the agencies, or who works for which.
- Only its own agency or a coordinator makes or ends an entry, apart from the list serving it. An entry is never edited or erased, and never changes once it has ended.

**Booking, changing, converting, canceling and moving** (src/parking.stet, changes.stet and apron.stet). None of these touches another booking. A change is refused if the booking's times, size or flight are no longer as the person saw them. Converting, canceling and moving are refused if its stops, registration or size aren't.
- The search gives a full stay whenever a stand is free throughout. It gives nothing only if no pair of shortest stops would do.
- A request or a change is saved, with the accepted times and size, whenever the search finds those times and no rule refuses it. It's refused if it's past, over 30 days long, over a year ahead or not theirs to make, if a pair has nowhere to wait, if it overlaps the aircraft's other visit, or if it needs the tick below and lacks it. A refusal changes nothing. Saving the flight's details is only tested.
- Changing anything but the times or the size leaves the stops alone.
- Once a visit has begun, a new departure or size leaves a parked aircraft on its stand. One that's away keeps its drop-off, and isn't given a pick-up that has already begun. If only the size is new, and it fits the stops that aren't over, they stay as they are.
- Canceling, changing and converting never free the stand that an aircraft is due on at that moment, unless someone ticks that it isn't on that stand. An earlier departure can still free it a minute later, and a move by hand can put it on another stand, with no tick.
- Its agency or a coordinator can convert a pair exactly when a full stay is open and the drop-off isn't over. Once the aircraft has landed, that has to be on its own stand. Converting keeps the arrival, the departure, the size and the flight, and a refusal keeps both stops.
- Its agency or a coordinator can cancel a booking until its departure, with the tick if a stop is under way. That gives up the whole booking.
- A coordinator can move a stop exactly when it isn't over and the new stand has room for all of it. Only that stop's stand changes.
- The full stay that the first screen works out for a pair is the one that converting would give (src/opening_proof.stet). That the screen lists them all is only tested.

**What an agent is shown agrees with what they can save,** for both requests and changes (src/promises.stet). This holds while the book and the time are the same. They have to keep the registration and agency, say where a pair will wait, and tick the box if there is one.
- Accepting an offer gives just those stops, and nothing can be saved for times that got no offer.
- Each suggestion can be booked as shown.
- If moving each end by up to four hours, in steps of 15 minutes, would work, the first suggestion is at least as near. NOTES.md lists the requests that get no suggestions. Which others follow the first, and the words of a refusal, are only tested.

**An agent learns nothing of another agency's aircraft or entries,** except when stands are taken (src/privacy.stet).
- Whatever an agent sends, the answer doesn't depend on other agencies' entries or canceled bookings. Nor does it depend on whose their other bookings are, or on those bookings' sizes, flights or histories.
- That covers offers, suggestions, a booking's page, the lists, the chart, the stands and the agencies. It also covers booking, changing, converting, canceling, moving, joining the list and withdrawing.
- A flight's registration, type, note and history are only opened for its agency or a coordinator, even in an export that's added later. Only serving the list can act for another agency (src/access.stet and main.stet).
- That serving the list shows no more than stands being taken or freed is only tested.
- The proof leaves out mail, live updates, how long a reply takes, what an id tells of when it was made, the routes for accounts and for editing stands, and any export that's added later. It also wouldn't notice a reply that gave another agency's booking id, or said which two of its stops make a pair. No export sends either.

**Closing a stand** (src/stands.stet, clearing.stet and clearing_proof.stet).
- Only a coordinator sees what a closure would do, or makes one.
- A closure is saved only if the list that was confirmed still says just what would happen. Each booking on it is then moved or canceled as it says, and no other booking changes. The stand gains just that closure, with no stop left in its way.
- Only a booking with a stop in the way is touched. A move is to another stand that has room, and keeps the booking's times, size and flight, and any stop that isn't in the way.
- A stop that's under way is only moved or canceled if the coordinator ticks that the aircraft isn't on that stand.
- A booking should be canceled only if one of its stops can't move. The function that decides this for one booking is proved, but that the closure follows it for each booking, in the right order, is only tested.
- It's also only tested that a list which is still right can be confirmed, that a refusal saves nothing, that a move gets the smallest stand, and that the list shows the right registration and agency.

**Serving the waiting list** (src/serving.stet and serving_proof.stet). This starts from the saved entries. What joining saves or refuses, when an entry lapses or is ended by its booking, and the check that it still matches its booking are only tested.
- No entry is left waiting that could be served, whether after a change or as time passes. It could be served if its aircraft has no other visit then, and there's room for its whole stay or for a pair that it agreed to.
- An entry is only served when no older one could be, and never over its aircraft's other visit.
- Serving never cancels a booking or leaves it without stops. It only gives one the times that its entry asked for, at the same size, and a pair only if the entry agreed to one. Both the old and the new arrival have to be over two hours away.
- An entry that's given a full stay ends, and one that's given a pair goes on waiting. Which of the free stands it gets, and the flight's details, are only tested.

## What's checked on every call
- A stand isn't shrunk, closed or retired under a booked aircraft. The search for such aircraft is proved to miss none.
- Only a coordinator sets someone else's name.
- The first booking in an empty book, and the whole book when a release changes this rule, is searched for two aircraft on one stand. That search is proved to miss none. That it passes a good book is only tested.
- A new booking doesn't get an id that an entry has set aside for its own.
- The store gives the bookings in order of departure and then of id, which the proof of privacy rests on.

## What's only tested
Everything else, including the whole page, which size the form sends for a type, Greek time and UTC, signing in, which spellings are the same registration, the choice of the smallest stand, and whether a visit that has begun gets the new departure or pick-up that it asks for. The search for a stand is compared with a slow model. So are the suggestions, for both requests and changes, and the answer to a new size or departure once a visit has begun. The waiting list is compared with a clerk who retypes every request into the usual forms, and closing a stand with a coordinator who does it by hand. That the forms keep a type with its size is tested on drawn steps and on two people's changes, and that they answer or say why not on fifty ways to write a size. Mail is sent to a relay that refuses it in thirteen ways, and the screens are measured in Chromium with their longest texts. Four races are simulated in about 200 orders each, and six rival calls are made in all 720 of theirs. The access tests try every export as another agency, and play scenes twice with different secrets. Other scenes cover lost replies, screens that are behind and crashes, and test/season.py books a summer of 2,500 requests and times its screens, its suggestions, and calls with very long texts. With 500 entries waiting, a cancellation there takes about 25 ms, or 0.3 s if it moves 250 bookings in a chain. Closing a stand for that whole summer takes about 0.1 s. A release's start is timed on 12,000 bookings.

The sizes that the form suggests for aircraft types haven't been checked against the makers' manuals, so agents should confirm them. Nobody is mailed when a booking is moved or is canceled by hand, an entry lapses, or a full stay opens for a pair that isn't waiting. It shows on their screen.

## Finding your way
- share/ has the values that both sides use. Start with plan.stet. request.stet says why the forms keep their aircraft in a list.
- src/ is the server. apron.stet finds room, nearby.stet finds other times, state.stet has the saved data and its rules, access.stet says who may do what, and parking.stet books and converts. waiting.stet joins the waiting list, entries.stet lists it, and serving.stet serves it. clearing.stet moves or cancels what's in a closure's way. promises.stet, privacy.stet, alike.stet and the three files whose names end in _proof only hold proofs.
- site/src/ is the page, with a file for each screen.

The page uses Stet's data table, combobox, dialog, menus, tabs, toasts and tooltips. The apron's chart is drawn by hand, since there's no part for a timeline, and extra/zoomable would scale its labels along with its hours.

## Putting it online
Stet's pages are experimental, and `stet doc KNOWN.pages` lists their known bugs.

For a hosting service, run `stet release --verify --target x86_64-linux-gnu` and then `stet deploy docker`, which adds a Dockerfile and out/backup. Ship everything in out/, and give it these settings. `stet doc DEPLOY BACKUPS` has the rest.
- HOST=0.0.0.0 serves other machines, and PORT is 8080 by default. HOSTS lists the names that people call it by, separated by commas, such as notes.example.com or a router's nas.lan or nas.fritz.box. The server refuses any other, apart from an address or a local name such as localhost.
- STET_BEHIND_PROXY=https says that a proxy in front of it handles TLS. With no proxy, as on a local network, set it to `none`. Passwords and cookies then travel unencrypted.
- DATA is the folder that it saves in, which has to be on a disk that lasts. After the first start, set DATA_THERE=1, so that it won't start empty if that disk is missing. Back it up with `out/backup --from FOLDER --to NEW_FOLDER`, and never with cp.
- ADMIN_EMAIL and ADMIN_PASSWORD add an admin. Use an address that's yours, since its mail can reset the password. If no admin can sign in, a new address adds another.
- SMTP is the mail relay's HOST:PORT, and SMTP_LOGIN is user:password@HOST if it needs a login. MAIL_FROM is the sender's address, and SITE_URL is where a mail's links lead.
