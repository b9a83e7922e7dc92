# Website Page Move Register

This page helps an editor to clean up a website without breaking its old addresses or its printed links. You paste the site's pages and redirects into a *register*, and then rename, combine and retire pages. The page makes the *forwards* that send visitors on, and you copy them out as a list for your server.

It runs in the browser with no server, and keeps your work there. To open it, run `stet run` in this folder and go to http://127.0.0.1:8080. It opens on a sample site. It's written in Stet, whose pages are experimental, and it has been tried only in Chromium.

## One cleanup, from start to finish

1. Go to **Paste in**, and give `example.org` as your site's domain. Paste these lines into Pages:

   ```
   / Home
   /visit Visit us
   /news News
   /news/fair Summer fair
   /sale Winter sale
   ```

   Paste these into Redirects:

   ```
   /hours.html /times
   /times /visit
   ```

   Paste `/visit /news` into Links between pages, and `/fair /news/fair Poster` into Printed short links. Then press **Start the register**.
2. On **Pages**, press **Rename a section…**, and change `/news` to `/stories`. Tick **Forward everything else beneath it too**. Like every dialog, this one shows the forwards that it will make. Press **Rename**.
3. Tick `/sale` and press **Retire…**. Give `/` as its replacement, and press **Retire**.
4. The **Overview** lists /hours.html as a chain, since it takes two hops. Press **Shorten all**. Any dead ends would be listed there too, with suggested replacements.
5. Type `/fair` at the top and press **Trace**. The poster's link now goes straight to /stories/fair. You can click any address to trace it too. Press **Close**.
6. **Links** shows that the link on /visit should now point at /stories. You edit that in your own site.
7. On **Copy out**, choose CSV, Apache, nginx or Netlify, and press **Copy the list**. Netlify's is this:

   ```
   /fair /stories/fair 301
   /hours.html /visit 301
   /news /stories 301
   /sale / 301
   /times /visit 301
   /news/* /stories/:splat 301
   ```

The last line is a *section forward*, which covers every address beneath /news. An address *works* if following its forwards ends at a live page or at another website.

## What is proved, and what is only tested

A rule that's proved holds for every input, and one that's tested holds for those that were tried. In short, the main rules for changing a register are proved. Reading the text that you paste, saving your work and writing the list that you copy out are only tested. **No list has been run on a real server.**

### Proved of every register

- **There's never a forwarding loop.** From any address, following the forwards comes to an end.
- **No forward hides a live page.** No address has both, and no page lies beneath a section forward. An address that's retired with no replacement has no page, and nothing sends it on.
- **An address's own forward wins over a section forward, and of nested ones the deepest wins.** That goes to its single target, or to its target followed by the rest of the address.

### Proved of the changes that dialogs and buttons make

- **A page that a printed link reaches can't be deleted without a replacement,** however many forwards lie between. Any other page can be.
- **No change breaks a printed link that worked,** though it may end at another page or website afterward. Only the links that are chosen go out of print.
- **Shortening never changes where any address ends,** whether or not the register names that address. Each chosen ordinary forward then takes one hop. A chosen section forward either points at where its pattern ended, or is left as it was.
- **When pages are moved, combined or replaced, each one's visitors end at its new address or its replacement,** and every other working address ends where it did. An ordinary forward that ends somewhere new gets there in one hop.
- **A change takes away or adds only the pages that were chosen.** The pages found for a section are just those in it.
- **Only retiring a page or removing a forward can stop an address from working.**
- **Adding a section forward never changes where a working address ends.** One changes only when it's chosen to be shortened, and goes only when it's chosen to be removed.
- **No change sends an address to a [known short link](#printed-links-and-short-links) that it didn't already end at.** That's only tested for a change that adds a section forward, and for a removal from a register that has one. A link stays known for just as long as its target is in print.
- **A valid change is accepted.** Its pages must be live and its new addresses available, and no old address or page's new address may come twice. Its targets must work, and not end at a known short link. It must make no loop, hide no page and break no printed link. These cases are only tested:
  - You add a section forward.
  - You remove a forward from a register that has a section forward. Where visitors then end is only tested too.
  - You retire a page whose replacement leads to a page that's retired in the same change.
  - You set several forwards, of which one leads through another. Where their visitors then end is only tested too.

### Proved of a paste that adds to the register, once it has been read into rows

- **It takes nothing away,** whether a page, a forward of either kind, a printed link or a known short link. Nor does it change a title or a forward's target, or bring back a retired page.
- **Every address that worked still ends where it did.**
- **Each new page or ordinary forward comes from a row that allows it.** A page's row is in Pages, and its status doesn't say that it has moved or is missing. A forward's row is a printed link, or is in Redirects, has a redirect's status or none, and wasn't found to be another kind of rule. Neither is from an address with `*`, `/:`, `?` or `#`.
- **A row with a plain address on your site is taken,** unless a quote hides its status, or for a reason below.
  - A printed link is always registered. That it also gets the forward that's pasted with it, which is what protects its page, is only tested.
  - A page is only left out for its status, or for a forward of either kind or a retirement from before the paste.
  - A redirect is only left out for its status, a directive such as Alias, a regular expression, a pattern, a loop, a target with no `/` or `https://`, or a short link that was known before the paste. It's also left out if its old address has a page or is already sent on. That's proved of a line with exactly two addresses, in columns or alone. Others, such as Apache's, are only tested.
- **If a printed link is on another service or has a `?` or `#`, the target on your site that's pasted with it is protected,** unless either is a pattern.
- **The short links that become known are just those that are pasted with a target on your site** that's no pattern. No address is sent to one that was known before the paste, unless it already ended there. If the paste adds a section forward, that last rule is only tested.

### Proved of a reload or a backup

- **A register that opens again has the same pages, forwards of both kinds, printed links, known short links and retired addresses,** so every journey and every protection is as it was.
- **One with no section forward always opens again,** if its addresses and short links each have their one spelling. That the page saves them so is only tested, and so is opening one that has a section forward.

A register is checked against the rules each time that it's opened. One with a loop, a hidden page or a second spelling of an address is refused whole.

### Only tested

- **Reading addresses is only tested.** That's giving each its one spelling, and telling which are patterns or regular expressions, or lack their `https://`. The proofs compare addresses as text, and follow no journey past another website, even a known short link.
- **Reading pasted text is only tested.** That's finding its addresses, titles and statuses, its remarks, and which rows give section forwards. If an address is misread, the real page isn't protected.
- **The screens are only tested.** That's every figure, list, suggestion, warning and preview, and the links between pages. It's also turning a dialog's fields into a change, working out a renamed section's new addresses, and giving a change or a paste the current register.
- **Some things about section forwards are only tested.** Those are that removing one takes it away, why one is left unshortened, and which forward or short link a refusal names. The last two are compared with plain models, as are bulk changes whose parts depend on each other.
- **Saving is only tested,** with all that's under [Saving, Undo and backups](#saving-undo-and-backups). Undo, opening a backup and starting a new register replace the whole register, so the new one needn't have the last one's pages or printed links.
- **The copied lists are only tested.** Apache's and nginx's are followed through a model of each server, which has index files, hidden extensions and a site that's served by /index.php, but none of your server's other rules. The CSV and Netlify lists are only compared with text and pasted back in.
- **Speed is only measured.** A proof is about the calls that finish, and says nothing of how long one takes.

## Addresses

- `www.`, a final slash and percent-escapes don't make an address different, but capital letters in its path do.
- A target or a replacement can be on another website, even for a printed link. The page can't check that site, and takes it to work. So it needs its `https://`, and one like `index.php/about` or `shop.example/mugs` is refused.
- `/p?id=4` isn't an address, and nor is a *pattern*, which is a path with `*` or `/:`. A pasted page or redirect like those is left out with a remark, so keep such redirects on your server. A pasted target or printed link on your own site loses its `?…` or `#…`, also with a remark.
- Apart from a section forward, a pattern on your site is refused in every dialog, with the reason. Nor can one be traced, or pasted as a target or a printed link. A link between pages is taken as it's written, since that's where a click goes. A saved address such as `/old/%2A` stays until you remove it.
- A page can move onto an old address only if that led to the same page, or nowhere.

**Limit.** A register has one domain, so an alias or an `xn--` spelling counts as another website. It's accepted as a replacement even if it leads back to the retired page, which loops. Changing a backup's domain by hand to `www.…` or to capitals has the same effect.

## Pasting

A line that's left out or altered gets a remark that says why. A line with several remarks shows them all, and is counted once. If it's kept, it counts as altered, unless it's a page that may be locked or down.

If lines conflict, a page wins over a redirect in the same paste, and otherwise what came first stays. A redirect with a third address is left out. Links to other websites are ignored, and so is a line that starts with `#`, which is a comment.

### Tabs, spaces, commas and semicolons

**Put tabs between a line's columns to be sure how it's read.**

In plain text, all that follows a page's address is its title. A printed link's target comes straight after it, and any later address is part of its note. In columns, a printed line's second address is its target. With no tab, a comma that ends its link or target and is followed by a space is no part of that address.

Plain text can't settle whether a comma or a semicolon is part of an address. So a kept line with no tab and no heading line above it gets a remark that gives the address as it was read, in these cases:

- An address holds a semicolon. `/lost;404;Gone` is read as one live page.
- A page's address, or a printed link or its target, holds a comma or runs straight into one. `/story,12,3.html` is read as /story, which leaves the real page unprotected.

**Limits.**

- With no tab, a comma in a redirect's old address divides the line. So `/news,2019.html /a,b` is left out, and is told that a redirect is an old address and then a new one.
- With no tab, a space ends an address, and there's no remark. `/files/Annual Report.pdf` gives the page /files/Annual, titled Report.pdf.
- With a tab, a space is part of its column, and there's no remark. `/shop`, a tab and `https://shop.example/mugs 301` forwards to `https://shop.example/mugs%20301`. A printed link's note can run into its target in the same way, which leaves the page unprotected.
- A row whose first cell starts with `#`, such as the title `#MeToo`, is dropped as a comment with no remark, even under a heading line.

### Reports and their heading lines

In Pages and Redirects, paste a report with its heading line. A heading line has columns (tabs, commas or semicolons, quoted or not), no address, and at least one of these headings, whatever its capitals. Of several of one kind, the first in this order counts.

- The status is under Status Code, HTTP Status, Code or Status.
- The title is under Title, Title 1 or Page Title.

It gets no remark, may start with `#`, and governs the lines with columns below it until the next heading line. If semicolons divide it, they alone divide the lines that it governs, and they divide no others. If both commas and semicolons would make it a heading line, the sign that gives more columns counts.

A status is a whole number in the status column, or three digits and a space there, as in `404 Not Found`. Numbers in other columns then say nothing about it. A line with no status is judged by the other rules alone.

- A page with status 301, 302, 303, 307, 308, 404 or 410 is left out. It makes no forward, and takes away no page that's already registered, so retire such a page yourself. A page with any other status but 200 may only be locked or down, so it's kept, with a remark.
- A redirect with 301 or 308 is kept. One with 302, 303 or 307 is kept as permanent, with a remark. Any other status leaves it out.
- A new page's title is what its title column holds, even a number, an address or nothing. With no such column, it's the first that holds other text.
- A quoted cell may run over several lines. If a quote that's never closed hides a row's status, the row is left out.

**Limits.**

- With no heading line, a number could be a count, so only the tabbed rules below are left out for one. `/a,404,Tea` is a live page titled Tea, and `/a,/b,410` is a forward. A 302 or 307 beside a redirect only earns a remark.
- A status under any other heading, such as Response Code or HTTP Status Code, is ignored with no remark, so a missing page is kept as live.
- A word is no status. So a redirect that a plugin lists as `disabled` is switched on again, and a page in the `trash` is kept as live, with no remark.

### Rules that aren't plain redirects

A line of Redirects is left out in these cases:

- It has tabs and no heading line, and either its first column is Alias or ProxyPass, whatever its capitals, or the column straight after its target is 200, 404 or 410, with or without `!`.
- It looks like a regular expression. Its old address, as written, holds `\`, `.+` or `]+`, or ends in `$`, or its target holds `$1`.

**Limits.**

- Any other line with two addresses is kept as a 301. With no heading line, that includes `/app/*,/index.html,200` with commas, a status such as 403, a status after an empty column, as when several tabs line up a file, and another directive such as ScriptAlias.
- A regular expression with none of those signs, such as `/(en|fr)/about`, is kept too. One that's in a saved register stays until you remove it.
- A plain redirect that has those signs is left out, even from this page's own CSV or Netlify list. Write the sign as an escape, as in `/a.%2Bb`, or use Add a forward. If 200, 404 or 410 is a count, give the list a heading line.

## Printed links and short links

- A printed link is protected until you take it out of print, through a dialog of its own.
- A short link on another service is pasted with its target, and that target is what's protected. Do the same for one like `/?p=123`, which gets no forward.
- Such a short link is *known* once it's pasted with a target on your site, for as long as any of its targets is in print. Its scheme, `www.`, the capitals of its host, a final slash, percent-escapes and any `?…` or `#…` make no difference.
- A known short link can't be a target or a replacement, and nor can an address whose journey ends at one. The reason names the link and its first target.
- Forwards that end at a short link as it becomes known stay, even those of the same paste. Its line gets a remark that names one of them, which is the target if that loops. While a printed target's journey ends at its own short link, the Overview and Copy out warn of it, and name both.

**Limits.**

- A short link that isn't known counts as any other website, so it can make a loop unnoticed. That includes `bit.ly/F` when `bit.ly/f` is known, on a service that doesn't tell capitals apart.
- A register that was saved before short links were known has none, so paste its printed links again.
- Trace doesn't follow a known short link to its page, and says "Another website, which isn't checked".

## Section forwards

`/old/*` covers every address beneath /old, but not /old or /older. Its target, on your site or another, is either `/new/*` (or `/new/:splat`), which keeps the rest of the address, or one address for them all. There's none from `/*`. Any other pattern in its target is refused, even on another website, and so is a `*` after its `?`.

- One is refused if a live page lies beneath it, if its section or one that holds it already has one, or if it would lead into itself, directly or through others. One leads into another if its target could lie beneath the other's section, whatever forwards single addresses have. No page can later be added, pasted or moved beneath one.
- The rules on loops, printed links and known short links follow its hops. So removing a forward is refused if the section forward that takes over would break one of them. Forwards that are removed together are judged together.
- In Add a forward, a single target must work, and the new forward goes straight to its end, as any other does. A pasted one is kept as it is, and is a dead end if it leads nowhere.
- Rename can add one to its usual forwards, in the same change. If that's refused, so is the rename.
- Apache's `Redirect 301 /old /new` also gives `/old/*` → `/new/*`, unless its old address has a dot. If it gives none, the line gets a remark, with any reason. A line that's left out gives neither.
- A paste makes no forward for an address that a section forward already sends on. The line gets a remark, unless it gives the same target.
- An address that one sends on is only listed or counted if a link, print or another forward leads there, but any can be traced. The four figures at the top of the Overview count addresses, and so leave out section forwards.

**Limit.** An earlier build of this page drops section forwards from a register that it saves.

### Shortening their chains

Ordinary forwards are shortened through section forwards. A section forward is itself a chain if Forwards gives it two hops or more. Shortening points it at what Forwards shows under Ends at, even if that's on another website or leads nowhere. An address with no forward of its own isn't listed as a chain.

Its chain is left as it is if shortening would change where any address ends, as it may when an address further along has its own forward, is retired or lies beneath a deeper section forward. So is one that would then loop or lead into itself, since that register couldn't be opened again. It stays listed, and a message says why. The other chosen chains are shortened, and only those are counted.

**Limit.** Shortening adds no forwards to get around that. With `/a/*` → `/b/*` → `/c/*` and `/b/x` → /home, /a/x ends at /home, but `/a/*` → `/c/*` would send it to /c/x. The message names /a/x, and once that has a forward of its own, the chain can be shortened.

## Copying out

- Every forward is copied out as permanent (301). For Apache and nginx, a page that was retired with no replacement is marked as gone (410).
- The Apache and nginx lists pass on a visitor's `?…` as it was sent, unless the target has its own `?` or `#`.
- Section forwards come last, deepest first. The Apache, nginx and Netlify lists leave out a forward whose hop a section forward makes anyway. Apache and nginx pass the rest of an address on as the visitor spelled it. With "My pages end in a slash" they keep its final slash, but add none.
- Where Apache or nginx could mistake one address for another, its rule tests what the visitor asked for. That's so for an index file, for `/about.html` when `/about` is a live page, and for `/a%2Fb` and `/a/b`. Apache refuses any address with `%2F` unless AllowEncodedSlashes is on.

**Limits.**

- "There are no dead ends or chains left" can come too soon. Rename /news to /stories with its section forward, and then /stories to /blog without one, and /news/report.pdf still goes to /stories/report.pdf, where there's no page. Nor does it count an address that takes several hops but has no forward of its own, though the Overview counts that as a chain that can't be shortened.
- Signs are copied out as escapes, so `/it's` and `/Help:Me` go out as `/it%27s` and `/Help%3AMe`. Apache and nginx decode a path before they match it, but Netlify or a plugin that reads the CSV may not.
- The Apache and nginx lists follow Trace for addresses as browsers send them, but may not for these two spellings.
  - A plain rule sees a decoded path. So if the register has never heard of `/a%2Fb`, or of an address that ends in `%2F` or `%0A`, a server may take it for `/a/b`, or for the address without that ending.
  - The rule for a section forward, or for an address beneath one, misses a needless escape such as `/news/%6Fld`, and a doubled slash.
- The CSV and Netlify lists may differ from Trace where there's a section forward.
  - Neither says that an address is gone, so the section forward sends on a retired address beneath it. If that address was what ended a journey, the list can loop, and Copy out doesn't say so.
  - Netlify's `/old/*` may match /old itself, and a file that's still published beneath /old wins over it.
  - A plugin that reads the CSV may not know `*`, or may not take the first rule that matches.
  - A chain may end at another website's address that has a `*` or `:splat` of its own. A section forward that's pointed there keeps it as one address, but these lists can't tell it from a pattern.

## Saving, Undo and backups

- Each change is saved in the browser, and Backup, at the foot of Copy out, gives the register as a file. Undo goes back up to 50 changes, until you reload or another tab saves.
- The browser asks before you leave with a dialog open, lists that you haven't added, anything that it couldn't save, or a dropped version.
- When you start a new register or open a backup, the one that it replaces is kept, in place of the last. Backup names its domain and offers it as a file. The sample site is never kept, even if you've edited it, and nor is a register that Undo or Redo leaves.
- Backup also offers each stored register that couldn't be read, as its text stood.
- No tab saves over work that it hasn't shown. When another tab saves, this one takes up that register. If it had a change that it couldn't save, it says that this was *dropped*, and Backup offers each such version until the tab is closed or reloaded. The same goes for a replaced register that it couldn't keep, and for a change in a tab that was frozen and hasn't yet heard of the other's save.

**Limits.**

- A browser that's killed can lose its last minute of saves.
- Two tabs that save within a few milliseconds can lose one of the changes, since a browser has no lock on its storage.
- If you open the same backup twice, it becomes the replaced register too. Only Undo then brings back the earlier one.
- The replaced register can't be discarded, and a large one can leave no room to save. The page warns that it couldn't save, but doesn't say why.
- If something else overwrites the saved register with text that can't be read, an open tab shows the sample site. Backup offers that text, but not the register that the tab had.

## Speed

These times are for a register of 3,000 pages and 3,000 redirects.

- With 20,000 links, an edit of the pasted text took about a second, and the other steps that were timed took a third of a second or less.
- With Apache's Redirect lines, in any order, a paste, a key in Paste in, a reload or a removal took about a second, even where the lines go to the home page, or into a section and out of it. With sections that lead into each other several deep, or toward a known short link, the slowest step took 5 seconds.
- Shorten all took 3 seconds for 1,500 two-hop chains of each kind.
- A chain of 200 section forwards took under a second to paste or reload, and 4 seconds to shorten. That grows with the cube of the chain's length.

## For programmers

    stet run --watch                  # serves the page
    stet prove --thorough             # proves the claims
    stet test --thorough --scripts    # runs the tests, some of them in Chromium
    stet build && SITE=site/tmp/site slow/drawn_lists.py    # times drawn Apache lists, in a few minutes
    stet release                      # writes the site to site/dist

The code is in site/src.

- rules/ has the rules and their claims, with no state or views. site.stet is the register, and changes.stet has the editor's changes. A paste goes through splitting.stet, line.stet and paste.stet, in that order. The three files whose names end in promises.stet spell out the longer claims.
- register.stet keeps the current site and its history, and save_guard.stet keeps tabs from overwriting each other. views/ has the screens, and dialogs/ has the dialogs.
- Claims in app.stet and register.stet stop any screen but Paste in and Backup from going around the rules for changes, and Backup from going around the code that keeps a replaced register.
- Tests sit beside what they test, and those of pasting are in rules/pasting/. Browser tests share their steps in tab_helpers.tests, and app.tests runs the example above. test/large_lists.py times the built page.
- model.tests, section_refusals.tests, server_model.tests and two_tabs.tests have plain models. Never merge one, or a spec function, with the code that it checks.

The page uses Stet's look, data_table, tree_view, code_view, undo, icons, dialog, toasts, tabs, tooltips, uploads and combobox. It leaves these parts:

- It has no diff_view, because a preview groups forwards by what happens to them, and doesn't compare lines.
- It has none of tree_view's dragging, because a move needs its new address typed and its forwards reviewed.
- It has no panes, because a journey opens in a sheet, which suits a phone too.
