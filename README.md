# Park or Drop and Go

This is a Greek island airport's summer parking book. It gives each visiting private aircraft a stand, which is a space to park, for its whole stay. If no stand is free throughout, it offers a *pair* of short stops instead: one to drop off the passengers and another to collect them, with the aircraft waiting at another airport in between. If a full stay opens later, the pair can be converted to it.

A request or a booking can also join a waiting list. Its *entry* there is booked as soon as there's room, oldest first, and its agency is mailed. SPEC.md is the owner's brief, and NOTES.md has the rules in detail.

## Who uses it
- **Handling agents** request, convert, change and cancel bookings for their agency, and make and withdraw its entries. They see their own agency's flights, the stands, and when each stand is taken or closed. An agent joins or is invited, and can only change their password until a coordinator puts them in an agency.
- **Coordinators** see everything, and can do all of that for any agency. They also list the stands, move aircraft between them, add agencies and let agents in. When they close a stand, they're shown which bookings would move or be canceled, and confirm that in one step.
- **Admins** are coordinators who also give out roles. An admin can demote or disable any other admin.

## Trying it
Run this in the project's folder. It needs Stet, and Node 22.15 or later.

    ADMIN_EMAIL=you@example.com ADMIN_PASSWORD=a-long-password stet run --watch

Open http://127.0.0.1:8081, and sign in with that address and password. The book starts empty, and is saved in data/. Any mail is printed and isn't sent.

An admin can book for an agency, so this example needs no other account. Use the Tuesday, Wednesday and Thursday of next week, whatever today is.

1. **List a stand.** Under Stands, press "Add a stand". Name it 1, give it a shortest stop of 60 minutes and 30 m for both sizes, and press "Save". It's listed as "30.0 × 30.0 m", "60 min" and "Open".
2. **Add an agency.** Under People, type Meltemi in "New agency", and press "Add agency". It's listed with "0 agents".
3. **Book a full stay.** Under Bookings, press "Request a stand". Enter the registration SX-ONE, type G550 as the aircraft type, and pick "Gulfstream G550", which fills in 28.5 and 29.4 m. Give it Wednesday from 10:00 to 12:00. "Park for the whole stay" appears. Press "Book the full stay", and the booking's page shows a full stay on stand 1.
4. **Book a pair.** Request a stand in the same way for SX-TWO, another G550, from Tuesday at 10:00 to Thursday at 18:00. SX-ONE is in the way, so "Drop and go" appears, with a drop-off on Tuesday from 10:00 to 11:00 and a pick-up on Thursday from 17:00 to 18:00. Type Rhodes in "Where will it wait?", and press "Accept both stops". The booking's page shows both stops, with "Waits at Rhodes" between them.
5. **Free the stand.** Under Bookings, open SX-ONE, and press "Cancel booking" and then "Yes, cancel it". Its page says "Canceled".
6. **Convert the pair.** Go back to Bookings, which now says "A full stay has opened for SX-TWO". Press "Convert to a full stay". You're told "SX-TWO now has a full stay.", and the list has it on stand 1 from Tuesday at 10:00 to Thursday at 18:00.

## What's proved and what's only tested
A rule that's proved holds for every request that the server could be sent. One that's tested has only been tried on examples. These are proved, and the first three are the brief's.
1. An aircraft only gets a stand that's large enough for the size that was entered.
2. Its two short stops are reserved together or not at all.
3. Converting never loses those stops. If another agent takes the full stay first, the pair stays as it was.
4. Two aircraft never have the same stand at the same time.
5. A pair is only offered for a new request if no stand is free for the whole stay.
6. Canceling, changing or closing never frees the stand that an aircraft is due on at that moment, unless someone ticks that it isn't there.
7. The book's answers tell an agent when stands are taken, but not by whose aircraft.
8. Closing a stand moves and cancels only what the coordinator was shown.
9. No entry is left waiting while there's room that it could be given.

The screens, Greek time, signing in and mail are only tested. Nothing can tell whether the size that was entered is the aircraft's real one. The rest of this section gives the exact terms, for a programmer or a reviewer.

### Limits of all the proofs
- They're about the server, and start from the size and the times that it's sent. The page, and turning typed Greek times into moments, are only tested.
- They take the store's word for what it does, and say nothing of a call that panics.
- The waiting list is served at the end of every change. "Every change" and "Serving the waiting list" include that. The other parts describe the book just before it's served.
- What a history's line or a mail says, and who is mailed, are only tested.

### Every change
These are proved of every change that the server can make, and are checked again before it's saved (src/rules.stet and clashes.stet).
- Two aircraft never share a stand. An aircraft is only given one that's large enough, is open, and allows a stop of that length. Until a stop is over, its stand stays large enough, even if the booking's size changes.
- A booking has a full stay or both short stops, since its type can't hold just one (share/plan.stet).
- A pair is given only if no stand is free throughout, and each stop lasts its stand's shortest stop. The waiting list may still free a stand in the same step. This doesn't apply to moving a pair, or to a new size or pick-up once the aircraft has landed.
- No booking is given an arrival or a departure that has passed. None is erased or given to another agency. One that's canceled or over never changes, and a history is only added to.
- Only its own agency or a coordinator changes a booking, or makes or ends an entry, apart from the waiting list serving that entry. An entry is never edited, erased or revived.
- Only a coordinator changes the stands, the agencies, or who works for which.

### Booking, changing, converting, canceling and moving
None of these touches another booking (src/parking.stet, changes.stet, apron.stet and tick.stet). A change is refused if the booking's times, size or flight are no longer as the person saw them. Converting, canceling and moving are refused if its stops, registration or size aren't.
- The search gives a full stay whenever a stand is free throughout, and gives nothing only if no pair of shortest stops would do.
- A request or a change is saved, with the accepted times and size, whenever the search finds those times and no rule refuses it. It's refused if it's past, over 30 days long, over a year ahead or not theirs to make, if a pair has nowhere to wait, if it overlaps the aircraft's other visit, or if it lacks a tick that it needs. A refusal changes nothing. Saving the flight's details is only tested.
- Changing anything but the times or the size leaves the stops alone.
- Once a visit has begun, a new departure or size leaves a parked aircraft on its stand. One that's away keeps its drop-off, and isn't given a pick-up that has already begun. A new size alone keeps the stops, if it fits those that aren't over.
- Canceling, changing and converting never free the stand that an aircraft is due on at that moment, without a tick for that stand. An earlier departure can still free it a minute later, and a move by hand needs no tick.
- Its agency or a coordinator can convert a pair exactly when a full stay is open and the drop-off isn't over. Once the aircraft has landed, that has to be on its own stand. Converting keeps the arrival, the departure, the size and the flight.
- They can cancel a booking until its departure, with the tick if a stop is under way. That gives up the whole booking.
- A coordinator can move a stop exactly when it isn't over and the new stand has room for all of it. Only that stop's stand changes.
- The full stay that the first screen works out for a pair is the one that converting would give (src/opening_proof.stet). That the screen lists them all is only tested.

### Offers and suggestions
These hold for requests and changes, while the book and the time are the same (src/promises.stet). The agent has to keep the registration and the agency, say where a pair will wait, and tick the box if there is one.
- Accepting an offer or a suggestion gives just the stops that were shown. Nothing can be saved for times that got no offer.
- If moving each end by up to four hours, in steps of 15 minutes, would work, the first suggestion is at least as near. NOTES.md lists the requests that get no suggestions. Which others follow the first, and the words of a refusal, are only tested.

### Privacy
- Whatever an agent sends, the answer doesn't depend on other agencies' entries or canceled bookings. Nor does it depend on whose their other bookings are, or on those bookings' sizes, flights or histories (src/privacy.stet).
- That covers offers, suggestions, a booking's page, the lists, the chart, the stands and the agencies. It also covers booking, changing, converting, canceling, moving, joining the list and withdrawing.
- A flight's registration, type, note and history are only opened for its agency or a coordinator, even in an export that's added later. Only serving the list can act for another agency (src/access.stet and main.stet).
- That serving the list shows no more than stands being taken or freed is only tested.
- The proof leaves out mail, live updates, how long a reply takes, what an id tells of when it was made, the routes for accounts and for editing stands, and any export that's added later. It also wouldn't notice a reply that gave another agency's booking id, or said which two of its stops make a pair. No export sends either.

### Closing a stand
- Only a coordinator previews or makes a closure (src/stands.stet, clearing.stet and clearing_proof.stet).
- It's saved only if the confirmed list still says just what would happen. Each booking on it is then moved or canceled as it says, and no other changes. The stand gains just that closure, with no stop left in its way.
- Only a booking with a stop in the way is touched. A move is to another stand that has room, and changes nothing else. A stop that's under way is only moved or canceled with a tick for its stand.
- The function that decides whether one booking has to be canceled is proved. That the closure follows it for each booking, in the right order, is only tested.
- It's also only tested that a list which is still right can be confirmed, that a refusal saves nothing, that a move gets the smallest stand, and that the list shows the right registration and agency.

### Serving the waiting list
This starts from the saved entries (src/serving.stet and serving_proof.stet). What joining saves or refuses, when an entry lapses or is ended by its booking, and the check that it still matches its booking are only tested.
- No entry is left waiting that could be served, whether after a change or as time passes. It could be served if its aircraft has no other visit then, and there's room for its whole stay or for a pair that it agreed to.
- An entry is only served when no older one could be, and never over its aircraft's other visit.
- Serving never cancels a booking or leaves it without stops. It only gives one the times that its entry asked for, at the same size, and a pair only if the entry agreed to one. Both the old and the new arrival have to be over two hours away.
- An entry that's given a full stay ends, and one that's given a pair goes on waiting. Which of the free stands it gets, and the flight's details, are only tested.

### Checked on every call
- A stand isn't shrunk, closed or retired under a booked aircraft. The search for such aircraft is proved to miss none.
- Only a coordinator sets someone else's name.
- The first booking in an empty book, and the whole book when a release changes this rule, is searched for two aircraft on one stand. That search is proved to miss none. That it passes a good book is only tested.
- A new booking doesn't get an id that an entry has set aside for its own.
- The store gives the bookings in order of departure and then of id, which the proof of privacy rests on.

### Only tested
Everything else is only tested. That includes which size the form sends for a type, which spellings are the same registration, the choice of the smallest stand, and whether a visit that has begun gets the new departure or pick-up that it asks for.
- Slow, plain models check the search for a stand, the suggestions, changes to a visit that has begun, the waiting list and closures.
- Scenes run the real page against the real server. They cover races, crashes, lost replies, screens that are behind, a relay that refuses mail, the longest texts, and the example above.
- The access tests try every export as another agency, and play scenes twice with different secrets.
- test/season.py books a summer of 2,500 requests through the built server, and times it.

## Limits

### Parked aircraft
- The book can't know where an aircraft really is. While a stop is under way, canceling, giving a new arrival or having a closure move that stop needs a tick to say that the aircraft isn't on its stand. The book takes the person's word for that, and records whose it was. If the aircraft is there, have it towed and move it by hand before closing.
- A parked aircraft moves only to a stand that's free for its whole stop, including the part that has passed. Otherwise a closure can only cancel it, so end the visit and book the rest as another.
- If a stand's shortest stop has been raised, a pick-up that's under way can only be stretched to that length or more.

### Booking
- The sizes that the form fills in for aircraft types haven't been checked against the makers' manuals, so agents should confirm them.
- The agent books the other airport. This book only records where the aircraft will wait.
- An aircraft makes no other visit between its own two stops. Book those as separate short visits instead.
- No agency is limited in how much it books or how many calls it makes, so one could book every stand. A coordinator can cancel its bookings one at a time, and shut its agents out.

### Closures
- A closure never shortens a stay. One that it overlaps by a minute is moved or canceled whole, so change that booking first if it should only leave earlier. That goes for the pick-up of passengers who have already landed too. The list doesn't say that they have, and their drop-off disappears from the movements.
- A closure's confirmation doesn't show the year, so check that before confirming.
- A closure that cancels a booking also ends its wait for other times, and neither the list nor the mail says so.
- Removing a closure takes one press, and the waiting list can fill the stand at once. To shorten one, add the new closure first.
- Confirming a closure sends back its whole list, and a call can be 2 MB, which is some 5,000 full stays, or fewer pairs. Beyond that, close the stand in parts. Moving 1,000 bookings takes 0.3 s, and 4,000 take 5 s.

### The waiting list
- An aircraft can have several requests waiting for the same times. Once one is booked the others are passed over, but canceling that booking lets the next be served, so withdraw them first.
- Booking a pair by hand while a request waits for the same times has that entry passed over, so a later one can get the full stay.
- Converting doesn't end a wait for other times, so the list may still swap the full stay for a pair that the entry agreed to.
- With 500 entries waiting in a busy summer, a cancellation takes about 25 ms, or 0.3 s if it moves 250 bookings in a chain.

### Mail
- A mail from the waiting list or about a closure can arrive twice or out of order. The booking that it links to is always up to date.
- Nobody is mailed when a booking is moved or is canceled by hand, an entry lapses, or a full stay opens for a pair that isn't waiting. It shows on their screen.

### Screens
- Searching for SX-ABC doesn't find a booking that was typed as SXABC.
- On a tablet about 800 px wide, a coordinator's header spills out of its bar, and the movements scroll sideways.

## Finding your way
These two commands check a change. Some of the tests need Chromium.

    stet prove              # proves the claims
    stet test --scripts     # runs the tests, and then the built server

- share/ has the values that both sides use. Start with plan.stet.
- src/ is the server.
  - state.stet has the saved data, rules.stet has the rules for changing it, and access.stet says who may do what.
  - offers.stet answers a request. It uses typed_times.stet to read the times, apron.stet to find room, other_visits.stet to find the aircraft's other bookings, and nearby.stet to suggest other times.
  - parking.stet books, converts, moves and cancels, and changes.stet changes a booking. clearing.stet deals with what's in a closure's way. All three ask tick.stet before they free a parked aircraft's stand.
  - waiting.stet joins the waiting list, entries.stet lists it, and serving.stet serves it. booking_mail.stet sends its mail and a closure's.
  - promises.stet, privacy.stet, alike.stet, untouched.stet and the three files whose names end in _proof are only for proofs.
- site/src/ is the page, with a file for each screen.

The page uses Stet's data table, combobox, dialog, menus, tabs, toasts and tooltips. The apron's chart is drawn by hand, since there's no part for a timeline, and extra/zoomable would scale its labels along with its hours.

## Putting it online
Stet's support for web pages is still experimental.

Run `stet release`, adding `--target x86_64-linux-gnu` if you build for a Linux server on another kind of machine. Copy everything in out/ to the server, and run out/main with these settings.
- HOST=0.0.0.0 serves other machines, and PORT is 8080 by default. HOSTS lists the names that people call it by, separated by commas, such as parking.example.com. The server refuses any other, apart from an address or a local name such as localhost.
- STET_BEHIND_PROXY=https says that a proxy in front of it handles TLS. With no proxy, as on a local network, set it to `none`. Passwords and cookies then travel unencrypted.
- DATA is the folder that it saves in, which has to be on a disk that lasts. After the first start, set DATA_THERE=1, so that it won't start empty if that disk is missing.
- ADMIN_EMAIL and ADMIN_PASSWORD add an admin. Use an address that's yours, since its mail can reset the password. If no admin can sign in, a new address adds another.
- SMTP is the mail relay's HOST:PORT, and SMTP_LOGIN is user:password@HOST if it needs a login. MAIL_FROM is the sender's address, and SITE_URL is where a mail's links lead.

To back it up, stop the server, copy the whole DATA folder, and start it again. Never copy that folder while the server is running. To restore, start the server with DATA set to the copy, which brings back that day's accounts and passwords too.

With Stet's full download, `stet deploy docker` adds a Dockerfile and out/backup, and `out/backup --from FOLDER --to NEW_FOLDER` backs up a running server. This toolchain can't make either.
