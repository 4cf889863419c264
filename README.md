# Park or Drop and Go

A Greek island airport's summer parking book. A handling agent asks for a private flight's arrival and departure, and gets a stand for the whole stay. If none is free throughout, they're offered one short stop to drop off the passengers and another to collect them, and can convert the pair if a full stay opens. A coordinator lists and closes the stands, sees the whole apron, and moves aircraft between stands. NOTES.md has the rules, and the questions that the spec left open.

## Starting it

    ADMIN_EMAIL=you@example.com ADMIN_PASSWORD=a-long-password stet run --watch

Open http://127.0.0.1:8081 and sign in. List the stands under Stands, and add an agency under People. Agents join by themselves or are invited, and can use the book once they're put in an agency. `stet run` prints the mail that it would send. An admin can make others coordinators, and can demote or disable any other admin. The tests and `--watch` need Node 22.15 or later.

    stet prove              # proves the claims
    stet test --scripts     # runs the tests, and then the built server

## What's proved
These hold for every change that the server can make, and are also tested before each is saved (src/state.stet):
- Two aircraft never have the same stand at the same time.
- An aircraft is only given a stand that's wide and long enough for the size that its agent entered, is open, and allows a stop of that length.
- Only its own agency or a coordinator changes a booking. No booking is erased or given to another agency, and its history is only added to.
- Only a coordinator changes the stands, the agencies, or who works for which.

And these hold for one part each:
- A booking has a full stay or both of its short stops. Its type can't hold just one (share/plan.stet).
- A conversion that's refused changes nothing. One that succeeds gives a full stay from the same arrival to the same departure, and touches no other booking (src/parking.stet). A refused change of times changes nothing either.
- The search gives a full stay whenever a stand is free throughout, and gives nothing only if no pair of stops would do. Before the arrival, it finds a conversion whenever a stand is free throughout (src/apron.stet). That the agent is then shown that answer and can book it, and how long each short stop is, are only tested.
- The search for other times covers each move of the arrival and the departure, in steps of 15 minutes up to four hours either way. If any of those gets an offer, the nearest comes first, and each suggestion is the offer for some times within four hours (src/nearby.stet). That it's told rightly which times get an offer, that a suggestion can then be booked, and which others follow the nearest, are only tested.
- One function opens a flight's registration, type, note and history, and only for its agency or a coordinator (src/access.stet). That no reply gives away whose aircraft has a stand, or its size, is only tested.

That a stand isn't shrunk, closed or retired under a booked aircraft is checked on every call.

## What's only tested
Everything else, including the whole page, Greek time, signing in, the choice of the smallest stand, and what may be done once a visit has begun. The search for a stand is compared with a slow model, and so are the suggestions, for both requests and changes. Scenes cover races, lost replies, screens that are behind, crashes and strangers, and test/season.py books a summer of 2,500 requests and times its screens and suggestions.

The sizes that the form suggests for aircraft types haven't been checked against the makers' manuals, so agents should confirm them. Nobody is mailed when a full stay opens or a booking is moved. It shows on their screen.

## Finding your way
- share/ has the values that both sides use. Start with plan.stet.
- src/ is the server. apron.stet finds room, nearby.stet finds other times, state.stet has the saved data and its rules, access.stet says who may do what, and parking.stet books and converts.
- site/src/ is the page, with a file for each screen.

The page uses Stet's data table, combobox, dialog, menus, tabs, toasts and tooltips. The apron's chart is drawn by hand, since there's no part for a timeline, and extra/zoomable would scale its labels along with its hours.

## Putting it online
Stet's pages are experimental, and `stet doc KNOWN.pages` lists their known bugs.

For a hosting service, run `stet release --verify --target x86_64-linux-gnu` and then `stet deploy docker`, which adds a Dockerfile and out/backup. Ship everything in out/, and give it these settings. `stet doc DEPLOY BACKUPS` has the rest.
- HOST=0.0.0.0 serves other machines, and PORT is 8080 by default. HOSTS lists the names that people call it by, separated by commas, such as notes.example.com or a router's nas.lan or nas.fritz.box. The server refuses any other, apart from an address or a local name such as localhost.
- STET_BEHIND_PROXY=https says that a proxy in front of it handles TLS. With no proxy, as on a local network, set it to `none`. Passwords and cookies then travel unencrypted.
- DATA is the folder that it saves in, which has to be on a disk that lasts. After the first start, set DATA_THERE=1, so that it won't start empty if that disk is missing. Back it up with `out/backup --from FOLDER --to NEW_FOLDER`, and never with cp.
- ADMIN_EMAIL and ADMIN_PASSWORD add an admin. Use an address that's yours, since its mail can reset the password. If no admin can sign in, a new address adds another.
- SMTP is the mail relay's HOST:PORT, and SMTP_LOGIN is user:password@HOST if it needs a login. MAIL_FROM is the sender's address, and SITE_URL is where a mail's links lead.
