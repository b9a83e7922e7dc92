# Website Page Move Register

A register of a website's pages, old addresses and printed short links, which keeps them all leading somewhere sensible through a cleanup. It runs in the browser, with no server, and opens on a sample site.

1. **Paste in** your pages, redirects, links and printed short links. A line that can't be kept is marked, with the reason.
2. On **Pages**, rename a section, combine pages or retire them. Each dialog shows the forwards that it will make before you save. A rename can forward everything else beneath the section too.
3. On the **Overview**, shorten chains and pick replacements for dead ends. **Links** lists the links to edit in your own pages.
4. Click any address, or type one at the top, to **trace** its journey.
5. **Copy out** the forwarding list as CSV, or for Apache, nginx or Netlify.

Your work is saved in the browser, and Copy out has a backup file too. Undo goes back up to 50 changes, until you reload or another tab saves. The browser asks before you leave with a dialog open, lists that you haven't added, or anything that it couldn't save.

No tab saves over work that it hasn't shown. When another tab saves, this one takes up that register. If it had a change that it couldn't save, it says that this was dropped, and Backup offers each such version as a file until the tab is closed or reloaded. The same goes for a replaced register that it couldn't keep, and for a change that's made in a tab that was frozen and hasn't yet heard of the other's save.

When you start a new register or open a backup, the one that it replaces is kept, in place of the last. Backup names its domain and offers it as a backup file. The sample site is never kept, even if you've edited it, and nor is a register that Undo or Redo leaves. Backup also offers each stored register that couldn't be read, as its text stood.

It's written in Stet, whose pages are experimental. It has been tried only in Chromium.

    stet run --watch                  # serves the page
    stet prove --thorough             # proves the claims
    stet test --thorough --scripts    # runs the tests, some of them in Chromium
    stet build && SITE=site/tmp/site slow/drawn_lists.py    # times drawn Apache lists, in a few minutes
    stet release                      # writes the site to site/dist

## Limits

- **A register has one domain.** An alias or an `xn--` spelling counts as another website, and so does a short link that isn't known. It's accepted as a replacement even if it leads back to the retired page, which loops. Changing a backup's domain by hand to `www.…` or to capitals has the same effect.
- **A browser that's killed can lose its last minute of saves.**
- **Two tabs that save within a few milliseconds can lose one of the changes,** since a browser has no lock on its storage.
- **Signs are copied out as escapes.** `/it's` and `/Help:Me` go out as `/it%27s` and `/Help%3AMe`. Apache and nginx decode a path before they match it, but Netlify or a plugin that reads the CSV may not.
- **Plain text can't settle a comma or a semicolon.** The page line `/story,12,3.html` is read as /story, which leaves the real page unprotected, and `/lost;404;Gone` as one live page. So a kept line gets a remark that gives the address as it was read, if that holds a semicolon or, in Pages, runs straight into a comma. So does a printed line whose link or target holds a comma or runs straight into one. A tab between the line's columns settles it, and so does any heading line above it, so those lines get no such remark.
- **Only some rules are known not to be plain redirects,** by the signs in Rules that aren't plain redirects. Any other line with two addresses is kept, and is copied out as a 301.
  - With no heading line, that includes `/app/*,/index.html,200` with commas, a status such as 403, a status after an empty column, as when several tabs line up a file, and another directive such as ScriptAlias.
  - It also includes a regular expression with none of those signs, such as `/(en|fr)/about`. One that's in a saved register stays until you remove it.
  - A plain redirect that has those signs is left out, even from this page's own CSV or Netlify list. Write the sign as an escape, as in `/a.%2Bb`, or use Add a forward. If 200, 404 or 410 is a count, give the list a heading line.
- **The Apache and nginx lists follow Trace for addresses as browsers send them.** They may not for these two spellings.
  - A plain rule sees a decoded path. So if the register has never heard of `/a%2Fb`, or of an address that ends in `%2F` or `%0A`, a server may take it for `/a/b`, or for the address without that ending.
  - The rule for a section forward, or for an address beneath one, tests what the visitor asked for. It misses a needless escape such as `/news/%6Fld`, and a doubled slash.
- **CSV and Netlify may differ from Trace** where there's a section forward.
  - Neither says that an address is gone, so the section forward sends on a retired address beneath it. That can even loop, if the retired address was what ended a journey.
  - Netlify's `/old/*` may match /old itself, and a file that's still published beneath /old wins over it.
  - A plugin that reads the CSV may not know `*`, or may not take the first rule that matches.
  - A chain may end at another website's address that has a `*` or `:splat` of its own. A section forward that's pointed there keeps it as one address, but these lists can't tell it from a pattern.
- **Shortening adds no forwards, so a chain that would move an address's end stays as it is.** With `/a/*` → `/b/*` → `/c/*` and `/b/x` → /home, /a/x ends at /home, but `/a/*` → `/c/*` would send it to /c/x. The message names /a/x, and once that has a forward of its own, the chain can be shortened.
- **An earlier build of this page drops section forwards** from a register that it saves.

## The rules

An address *works* if following its forwards ends at a live page or at another website.

- **A replacement can be on another website,** even for a printed link. The page can't check that site, and takes it to work. So a target there needs its `https://`, and one like `index.php/about` or `shop.example/mugs` is refused.
- **`/p?id=4` and `/old/*.html` aren't addresses.** A pasted page or redirect like those is left out with a remark, so keep such redirects on your server. A pasted target or printed link on your own site loses its `?…` or `#…`, also with a remark.
- **Every dialog refuses a pattern on your site,** which is a path with `*` or `/:`, and says why. The one exception is a section forward. One can't be traced, or pasted as a target or a printed link, either. A link between pages is taken as it's written, since that's where a click goes. A saved address such as `/old/%2A` stays until you remove it.
- **A short link on another service is *known*** once it's pasted with a target on your site, and until that target goes out of print. One that's pasted with several is known while any is in print. Its scheme, `www.`, the capitals of its host, a final slash, percent-escapes and any `?…` or `#…` make no difference. A register that was saved before short links were known has none, so paste its printed links again.
- **A known short link can't be a target or a replacement,** and nor can an address whose journey ends at one. Dialogs refuse it, and a paste makes no such forward if the link was known before that paste. The reason names the link and its first target.
- **Forwards that end at a short link as it becomes known stay,** even those of the same paste. Its line gets a remark that names one of them, which is the target if that loops. While a printed target's journey ends at its own short link, the Overview and Copy out warn of it, and name both.
- **A link can stop being printed,** through a dialog of its own, after which it's no longer protected.

### Section forwards

`/old/*` covers every address beneath /old, but not /old or /older. Its target, on your site or another, is either `/new/*` (or `/new/:splat`), which keeps the rest of the address, or one address for them all. There's none from `/*`. Any other pattern in its target is refused, even on another website, and so is a `*` after its `?`.

- **An address's own forward wins, and a retired address stays gone.** Of nested section forwards, the deepest wins.
- **One is refused** if a live page lies beneath it, if its section or one that holds it already has one, or if it would lead into itself, directly or through others. One leads into another if its target could lie beneath the other's section, whatever forwards single addresses have. No page can later be added, pasted or moved beneath one.
- **The rules on loops, printed links and known short links follow its hops.** So removing a forward is refused if the section forward that takes over would break one of them. Forwards that are removed together are judged together.
- **One changes only when you shorten it, and goes only when you remove it.** Renaming, combining and retiring never alter one. Ordinary forwards are shortened through them.
- **One to which Forwards gives two hops or more is a chain.** Shortening points it at what Forwards shows under Ends at, even if that's on another website or leads nowhere. An address with no forward of its own isn't listed as a chain. The four figures at the top of the Overview count addresses, and so leave out section forwards.
- **Its chain is left as it is if shortening would change where any address ends,** as it may when an address further along has its own forward, is retired or lies beneath a deeper section forward. So is one that would then loop or lead into itself, since that register couldn't be opened again. It stays listed, and a message says why. The other chosen chains are shortened, and only those are counted.
- **In Add a forward, a single target must work,** and the new forward goes straight to its end, as any other does. A pasted one is kept as it is, and is a dead end if it leads nowhere.
- **Rename can add one** to its usual forwards, in the same change. If that's refused, so is the rename.
- **A paste makes no forward for an address that a section forward already sends on.** The line gets a remark, unless it gives the same target.
- **Apache's `Redirect 301 /old /new` also gives `/old/*` → `/new/*`,** unless its old address has a dot. If it gives none, the line gets a remark, with any reason. A line that's left out gives neither.
- **They're copied out last,** deepest first. The Apache, nginx and Netlify lists leave out a forward whose hop a section forward makes anyway. Apache and nginx pass the rest of an address on as the visitor spelled it. With "My pages end in a slash" they keep its final slash, but add none.
- **An address that one sends on is only listed or counted** if a link, print or another forward leads there. Any can be traced.

### Proved

Of every register, with section forwards or without:

- **There's never a forwarding loop.** From any address, following the forwards comes to an end.
- **A section forward's hop is that of the deepest section,** and goes to its single target, or to its target followed by the rest of the address.
- **No forward hides a live page.** No address has both, and no page lies beneath a section forward. An address that's retired with no replacement has no page, and nothing sends it on.

Of the changes that dialogs and buttons make:

- **Adding a section forward never changes where a working address ends.**
- **A section forward changes only when it's chosen to be shortened, and goes only when it's chosen to be removed.** That removing one does take it away is only tested.
- **Shortening never changes where any address ends,** whether or not the register names that address. Each chosen ordinary forward then takes one hop. A chosen section forward either points at where its pattern ended, or is left as it was. That it's left only for the reasons above is only tested.
- **A page that a printed link reaches can't be deleted without a replacement,** however many forwards lie between. Any other page can be.
- **No change breaks a printed link that worked,** including the removal of a forward along its way. It may end at another page afterward, or on another website. Only the links that are chosen go out of print.
- **When pages are moved, combined or replaced, each one's visitors end at its new address or its replacement,** and every other working address ends where it did. An ordinary forward that ends somewhere new gets there in one hop.
- **No change sends an address to a known short link that it didn't already end at.** That's only tested for a change that adds a section forward, and for a removal from a register that has one. A link stays known for just as long as its target is in print.
- **A change takes away or adds only the pages that were chosen.** The pages found for a section are just those in it. Working out their new addresses is only tested.
- **Only retiring a page or removing a forward can stop an address from working.**
- **A valid change is accepted.** Its pages must be live and its new addresses available. No old address, or page's new address, may come twice. Its targets must work, and not end at a known short link. It must make no loop, hide no page and break no printed link. These cases are only tested:
  - Adding a section forward.
  - Removing a forward from a register that has a section forward, and where visitors then end.
  - Retiring a page whose replacement leads to a page that's retired in the same change.
  - Setting several forwards of which one leads through another, and where their visitors then end.

Of a paste that adds to the register, once its text has been read into rows:

- **It never takes away a page, a forward, a section forward, a printed link or a known short link.** Nor does it change a page's title or a forward's target, or bring back a retired page.
- **Every address that worked, in print or not, still ends where it did.**
- **Each new page is from a row of Pages whose status doesn't say that it has moved or is missing.** Each new ordinary forward is from a printed link, or from a row of Redirects that has a redirect's status or none, and wasn't found to be another kind of rule. Neither is from an address with `*`, `/:`, `?` or `#`. Which rows give section forwards is only tested.
- **If a printed link is on another service or has a `?` or `#`, the target on your site that's pasted with it is protected,** unless either is a pattern.
- **The short links that become known are just those that are pasted with a target on your site** that's no pattern. No address is sent to one that was known before the paste, unless it already ended there. If the paste adds a section forward, that last rule is only tested.
- **A page, a redirect or a printed link with a plain address on your site is taken,** unless a quote hides its status, or for a reason below.
  - A printed link is always registered. That it also gets the forward that's pasted with it, which is what protects its page, is only tested.
  - A page is only left out for its status, or for a forward, a section forward or a retirement from before the paste.
  - A redirect is only left out for its status, a directive such as Alias, a regular expression, a pattern, a loop, a target with no `/` or `https://`, or a short link that was known before the paste. It's also left out if its old address has a page or is already sent on.
  - That's proved of a redirect with exactly two addresses, in columns or alone on its line. One with a third address is left out, with a remark. Other lines, such as Apache's, are only tested.

Of a reload or a backup:

- **A register that opens again has the same pages, forwards, section forwards, printed links, known short links and retired addresses,** so every journey and every protection is as it was.
- **One with no section forward always opens again,** if its addresses and short links each have their one spelling. That the page saves them so is only tested, and so is opening one that has a section forward.

### Where the proofs stop

The claims are in site/src/rules, where promises.stet and paste_promises.stet spell out the longer ones. They cover the calls that finish, and say nothing of how long one takes.

- They compare addresses as text, so a second domain for your own site counts as another website. The one about loops stops at another website, even at a known short link.
- Those about a paste start from its rows. Finding the rows, addresses and statuses in the pasted text is only tested. A comma or a space can make an address be misread, and then the real page isn't protected. A status counts only under a heading that's listed in Pasting a report, or as Rules that aren't plain redirects says.
- Those about a reload go as far as the JSON, and leave out the browser's storage and files.
- Claims in app.stet and register.stet stop any screen but Paste in and Backup from going around the rules for changes, and Backup from going around the code that keeps a replaced register. That a change or a paste is given the current register is only tested.
- Undo, opening a backup and starting a new register replace the whole register: the one that comes in has no loop or hidden page, but it needn't have the last one's pages or printed links.

### Checked as it runs

A saved register or a backup is built again through the rules each time that it's opened. One with a loop, a hidden page or a second spelling of an address is refused whole.

### Only tested

- Giving each address and short link one spelling, and telling which are patterns or regular expressions, or lack their `https://`.
- Reading pasted lines and their headings, and their titles and remarks.
- Pasting, combining and mending the links between pages.
- Turning a dialog's fields into a change.
- Bulk changes whose parts depend on each other, and what's left unproved above of section forwards. model.tests compares those changes with a plain model on drawn sites.
- Which forward or short link a section forward's refusal names. section_refusals.tests compares that with a plain search. test/large_lists.py times the built page.
- The suggestions, and every figure, list, warning and preview on the screen. That includes the Overview's chains, and the count of those that were shortened.
- Storing in the browser, backup files, keeping a replaced or unreadable register, Undo, asking before you leave, and keeping two tabs in step.
- The text that's copied out. visits.tests follows the Apache and nginx lists through a model of each server, and expects every visitor to make the register's journey, and to keep their `?…` unless the target has a `?` or `#`. The model has index files, hidden extensions and a site that's served by /index.php, but none of your server's other rules. The CSV and Netlify lists are only compared with text and pasted back in. **No list has been run on a real server.**

### Pasting a report

In Pages and Redirects, paste a report with its heading line. **With no heading line, a number could be a count, so no line is left out for one,** apart from the tabbed rules below: `/a,404,Tea` is a live page titled Tea, with a remark about its comma, and `/a,/b,410` is a forward. A 302 or 307 beside a redirect only earns a remark.

A heading line has columns (tabs, commas or semicolons, quoted or not), no address, and at least one of these headings, whatever its capitals. Of several of one kind, the first in this order counts.

- For the status: Status Code, HTTP Status, Code, Status.
- For the title: Title, Title 1, Page Title.

It gets no remark, and governs the lines with columns below it, until the next heading line. It may start with `#`, which otherwise begins a comment. If semicolons divide it, they alone divide the lines that it governs, and they divide no others. If both commas and semicolons would make it a heading line, the sign that gives more columns counts.

A status is a whole number in the status column, or three digits and a space there, as in `404 Not Found`. Numbers in other columns then say nothing about it. A line with no status is judged by the other rules alone.

- A page with status 301, 302, 303, 307, 308, 404 or 410 is left out, with a remark. It makes no forward, and takes away no page that's already registered, so retire such a page yourself.
- A page with any other status but 200 may only be locked or down, so it's kept, with a remark.
- A new page's title is what its title column holds, even a number, an address or nothing. With no such column, it's the first that holds other text.
- A redirect with 301 or 308 is kept. One with 302, 303 or 307 is kept as permanent, with a remark. Any other status leaves it out, with a remark.
- A quoted cell may run over several lines. If a quote that's never closed hides a row's status, the row is left out, with a remark.

### Rules that aren't plain redirects

A line of Redirects is left out, with a remark that says why, in these cases.

- It has tabs and no heading line, and either its first column is Alias or ProxyPass, whatever its capitals, or the column straight after its target is 200, 404 or 410, with or without `!`.
- Its old address, as written, holds `\`, `.+` or `]+`, or ends in `$`, or its target holds `$1`.
- It's a section forward with a `*` after its target's `?`.

### Other things that you may notice

- `www.`, a final slash and percent-escapes don't make an address different, but capital letters in its path do.
- A line that earns several remarks shows them all, and is counted once. One that's kept counts as altered, unless it's a page that may be locked or down.
- If pasted lines conflict, a page wins over a redirect in the same paste, and otherwise what came first stays. Links to other websites are ignored.
- In plain text, a printed link's target comes straight after it. Any later address is part of its note, as it is of a page's title. In columns, the second address is the target. With no tab, a comma that ends its link or target and is followed by a space is no part of that address.
- A short link on another service is pasted with its target, and that target is what's protected. Do the same for one like `/?p=123`, which gets no forward.
- A page can move onto an old address only if that led to the same page, or nowhere.
- Every forward is copied out as permanent (301). For Apache and nginx, a page that was retired with no replacement is marked as gone (410).
- The nginx list passes on a visitor's `?…` as it was sent, unless the target has its own `?` or `#`.
- Where Apache or nginx could mistake one address for another, its rule tests what the visitor asked for. That's so for an index file, for `/about.html` when `/about` is a live page, and for `/a%2Fb` and `/a/b`. Apache refuses any address with `%2F` unless AllowEncodedSlashes is on.
- With 3,000 pages, 3,000 redirects and 20,000 links, an edit of the pasted text took about a second, and the other steps that were timed took a third of a second or less.
- With 3,000 pages and 3,000 of Apache's Redirect lines, in any order, a paste, a key in Paste in, a reload or a removal took about a second, even where the lines go to the home page, or into a section and out of it. With sections that lead into each other several deep, or toward a known short link, the slowest step took 5 seconds. A chain of 200 section forwards took under a second, but that grows with the cube of the chain's length.
- In registers of that size, Shorten all took 3 seconds for 1,500 two-hop chains of each kind, and 4 seconds for the chain of 200.

## The code

site/src/rules has the rules, with no state or views. register.stet keeps the site and its history, views/ has the screens, and dialogs/ has the dialogs.

The page uses Stet's look, data_table, tree_view, code_view, undo, icons, dialog, toasts, tabs, tooltips, uploads and combobox. It leaves these parts:

- diff_view, because a preview groups forwards by what happens to them, and doesn't compare lines.
- tree_view's dragging, because a move needs its new address typed and its forwards reviewed.
- panes, because a journey opens in a sheet, which suits a phone too.
