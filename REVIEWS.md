# Reviews

## 2027-01-08, of 565d7d9

I read the rules, views and dialogs, and drove the built page in Chromium. I tried renaming a section twice and shortening it, a chain that can't be shortened, all four copied lists, odd spellings of addresses and short links, and pasted reports and server rules. I also tried Undo and Redo, reloads, a second tab saving under an open dialog, a backup that's cut short or opened twice, and full storage. For size, I renamed, retired and combined 3,000 pages, and pasted 3,000 Apache lines and 100,000 links. No list was run on a real server.

I found two bugs, both of speed, and saw no proved rule broken.

### Bugs

The domain is example.org. README.md says that with 3,000 pages and 3,000 of Apache's Redirect lines, "a paste, a reload or a removal takes a second or two longer". That's the right answer for both, and neither input is larger. The times are from `stet build`, with up to three tabs running on four cores.

**1. A register that's pasted in half a second then takes over three minutes to open.** It has many old addresses sent to a section's front page, and many moved out of that section.

- Pages: `/`, `/blog`, and `/new/pN` for N from 0 to 1499.
- Redirects: `Redirect 301 /old/pN /blog` for each N, and then `Redirect 301 /blog/pN /new/pN` for each N.

The paste took 0.5 s and earned no remark. After Start the register, **a reload took 207 s**, and the backup can't be reached until that's over. Ticking /blog/p0 on Forwards and pressing Remove… froze the page for **118 s**, and Remove for **122 s** more.

With `Redirect 301 /shop/pN /new/pN` first and `Redirect 301 /gone/pN /shop` second (and /shop as the page), the reload took 3 s, but the paste took **100 s**. Pasting the one printed link `bit.ly/x /new/p1` into that register took **260 s**. With 500 lines of each kind, those two took 4 s and 10 s.

**2. Apache lines that go to the home page freeze Paste in for over a minute, and again at each key.** Sending dropped pages to the home page is common in a real .htaccess.

- Pages: `/`, `/shop`, and `/new/pN` for N from 0 to 1999.
- Redirects: `Redirect 301 /old/pN /new/pN` for each N, and then `Redirect 301 /gone/pN /` for N from 0 to 999.

The paste took **75 s**. Typing one letter in Printed short links then took **83 s**. With `/shop` in place of `/` as the target, they took 0.7 s and 0.3 s. With 2,700 lines of the first kind and just 300 to the home page, the paste took 42 s.

### For the owner to decide

Each of these is allowed by README.md or left open by it. I saw each one, and it could hurt a user.

1. **A comma in a printed line leaves the real page unprotected, with no remark.** `/story,12,3.html Poster` puts /story in print. If that's a page too, nothing warns, and /story,12,3.html can be retired with no replacement. `bit.ly/fair /events/fair, spring poster` protects `/events/fair%2C`, so /events/fair can be retired too, though the Overview does show a dead end. Should Printed short links get the remark that Pages gets?
2. **A regular expression with no `*` is kept as a plain address, with no remark.** A plugin's rows `"/news/(.+)","/blog/$1",1,301` and `"/p/(\d+)","/blog",1,301` become forwards from `/news/%28.+%29` and `/p/%28%5Cd+%29`, which nobody visits. Copy out says that its list takes the place of the registered redirects, so the real rules would be lost.
3. **A status column with another heading is ignored, with no remark.** Under `URL,HTTP Status Code,Title`, the row `/a,404,Not found` is a live page, and can be chosen as a replacement. So it is under `Response Code`. The heading line is accepted for its Title, so nothing says that the statuses weren't read.
4. **A space cuts a page's address short, with no remark.** The lines `/files/Annual Report.pdf` and `/files/Annual Plan.pdf` give one page, /files/Annual, titled Report.pdf.
5. **The Netlify list can hold a loop, and Copy out doesn't say so.** Retire /old/x with no replacement, and paste `/new/x /old/x` and `/old/* /new/*`. The list is `/new/x /old/x 301` and `/old/* /new/:splat 301`. Copy out only mentions a dead end.
6. **Copy out can give the all-clear too soon.** It says "There are no dead ends or chains left." in both of these cases.
   - Rename /news to /stories with "Forward everything else beneath it too", and then /stories to /blog without. /news/report.pdf is still sent to /stories/report.pdf, though no page is left beneath /stories.
   - With the page /home, `/b/x /home`, `/a/* /b/*` and /a/x in print, the Overview counts one chain and says that any that's left can't be shortened.
7. **Opening the same backup twice loses the register that it replaced.** The second time, the kept copy becomes the backup itself. After a reload the earlier register has gone.
8. **The replaced register can't be discarded, and can leave no room to save.** A register of 1,000 pages with 100 links each saves well. Start a new one in its place and paste the same lists, and the browser can't save it. The page warns of that, but doesn't say why.
9. **A short link's capitals can get around the check for loops.** With `bit.ly/f /fair` in print, /fair can be replaced by `https://bit.ly/F`. That's right for a service that tells capitals apart, and would loop on one that doesn't.

## 2027-01-08, of c3e3cbe

This second review looked where the first didn't, in the built page in Chromium.

- **Tabs:** one that's frozen, one that comes back by Back, and one whose last save failed.
- **Odd text:** 339 drawn registers, with broken escapes, invisible characters and odd hosts. Each was reloaded after its paste, after Shorten all and after a try at removing forwards, and was copied out. All opened again, and none panicked.
- **Pasting:** tabs mixed with spaces, a plugin's export, and tabbed Netlify and Apache files.
- **The screen:** real keys, a double click on a suggestion, odd addresses in Trace, and a phone's width.
- **Size:** 20,000 pages with 10,000 redirects, marking 30,000 links as edited, and retiring 2,000 pages beside 1,000 printed links. No step took over 6 s.

I found one bug, which loses saved work, and saw no proved rule broken. The code hasn't changed since the first review, so I didn't try its two bugs again. No list was run on a real server.

### Bug

**After a save fails in one tab, its Undo erases what another tab has saved since, with no warning.**

1. In tab A, start a register for example.org with the pages `/`, `/fair`, and `/collections/objects/item-number-N` for N from 0 to 1499.
2. Paste in links from each of those 1,500 pages to the first 100 of them, as a large menu gives. That's too much to store, and A says "This browser couldn't save your last change."
3. Open the page in tab B. Rename /fair to /events/fair, and paste the printed link `/go /events/fair Poster`. Both are saved, with no warning.
4. Go back to A, and press Undo to take back the paste that didn't fit.

B's work should stay, or A should ask before replacing it. README.md says that Undo goes back only "until you reload or another tab saves". With 10 links a page in step 2, the save succeeds, and that's what happens: A's Undo is greyed out, and B's work stays.

Instead, A's Undo was still offered, and it stored the register of step 1. **The rename, both forwards and the printed link went from both tabs.** A's warning cleared, B's Undo and Redo were greyed out, A's Redo didn't bring them back, and Backup had no replaced register. It's the same if B was open before step 2, even if B is reloaded after step 3.

### For the owner to decide

Each of these is allowed by README.md or left open by it. None of the misread lines earns a remark. In 2 to 5, Copy out also says "There are no dead ends or chains left."

1. **The nginx list drops a visitor's `?…`.** Rename /product to /item. The rule is `return 301 "/item";`, and nginx's `return` adds no query, so a printed `/product?id=4` would lose its id. The Apache rule passes it on. Neither README.md nor Copy out mentions the difference.
2. **A line with both a tab and a space gets the wrong target.** The redirect `/shop<tab>https://shop.example/mugs 301` is copied out with the target `https://shop.example/mugs%20301`, which counts as working. The printed line `/fair<tab>/events/fair Spring poster` forwards to `/events/fair%20Spring%20poster`. That one does show as a dead end, but /events/fair can be retired with no replacement.
3. **With tabs, rules that aren't redirects become permanent ones.** Netlify's rewrite `/app/*<tab>/index.html<tab>200` is copied out as `/app/* /index.html 301`, and a proxy for `/api/*` goes the same way. That would break both on the real site. Apache's `Alias` and `ProxyPass` lines become forwards too. With spaces, a line that ends in 200 is left out, with a remark.
4. **A row whose first cell starts with `#` is dropped as a comment, even under a heading line.** Under `Title,Address,Status Code`, the row `#MeToo stories,/metoo,200` gives no page. The redirect `/metoo /` is then accepted, and would hide the real page. The printed line `#2 flyer<tab>/best` protects nothing.
5. **A redirect that was switched off is switched on again.** Under a plugin's heading `source,target,regex,code,type,hits,title,status`, the row `"/sale","/",0,301,"url",0,"","disabled"` is copied out as a 301. Likewise, a page whose Status is `trash` is kept as live.
6. **A known short link can't be traced to its page.** With `bit.ly/fair /events/fair` in print, Trace says of bit.ly/fair "Another website, which isn't checked", though SPEC.md says that any address can be traced.
