# Reviews

## 2027-01-09, at 44b08fc

I read the code and drove the built page in Chromium. About 1,300 drawn suppliers were interviewed
from a separate model in exact fractions, with one to five lots, every unit and set of terms,
rounded, cut and transposed totals, missing lines, and dollars on and off. Our total, the bridge's
sums and their total in dollars were right in all of them. By hand I tried the largest and smallest
figures, odd typing, double clicks, paging, two tabs, reloads, several clears and Undo, the email
link, print and a phone. Five lots took about a second at worst, and nothing panicked.

In each case below, ours is 1,000 g at 995, at 4,000 USD an ounce on the pure weight, with a rate of
3.6725 and nothing else. Each question is answered as it's asked. Unless the case says otherwise,
their lines are as ours, and the sum isn't there.

### Bugs

**1. A weight priced that's given in troy ounces drops the true explanation, and can misstate our own
figure to the supplier.** The supplier takes 31.1 g to the ounce, and prints the fine weight in
ounces: 995 g is 31.9936 oz t. The page asks for that line "in their unit", and offers troy ounces.

- **Input:** ours has the full troy ounce, and is AED 469,932.99. Their total is 469,985.53. The
  ounces read 31.9936, and the weight priced reads 31.9936 troy ounces.
- **Right:** "A shortened troy ounce", +52.54 with no remainder, still stands. It's what happened,
  it gives their total exactly, and it prints that very figure. README.md says that a true figure
  never drops what really happened. With the same weight given as 995.00 g, it's confirmed.
- **Seen:** it's dropped, beside "Weight priced 31.9936 oz t". The interview ends with "No
  combination explains the whole gap", a different weight priced On paper at +52.99, and a
  remainder of −0.45.

It's worse if we use 31.1 g too, under **How we work it out**.

- **Input:** ours is then AED 469,985.53, and the page shows our troy ounces as 31.9936. Their total
  is 470,235.53, the weight priced (in troy ounces) and the ounces read 31.9936, and the charges 250.
- **Right:** the weight agrees, and the charges are confirmed at +250.00 with no remainder, as they
  are if the weight is given in grams.
- **Seen:** the weight "differs", and the gap is called unexplained. The query states as a fact "A
  different weight priced (31.9936 oz t, where we use 31.99 oz t): AED +0.45", with a remainder of
  −0.45. We don't use 31.99, and our figure is the same as theirs.

**2. While the gap is unexplained, a total that's only rounded off is put to the supplier as a
mistake in their adding.**

- **Input:** ours is AED 469,932.99. Their total is 470,183.00, and the sum of the lines reads
  470,182.60.
- **Right:** no step, and an unexplained remainder of +250.01. README.md says that "a total that's
  only that sum rounded off isn't counted as a mix-up".
- **Seen:** the bridge has a step that's marked On paper, and the query states "A total that isn't
  the sum of its lines (470,183.00 written for AED 470,182.60): AED +0.40", with a remainder of
  +249.61. A sum of 470,182.99 gets that step too, for one fil, and loses it once charges of 250
  explain the rest.

### For the owner to decide

These follow README.md, but could hurt a user. The limits that you've already accepted are left out.

- **Should VAT on the charges alone be tried?** We have charges of 150 and no VAT. They add 5% on
  the charges only, so their total is 470,090.49, and the VAT rate reads 5. For that gap of 7.50, the
  query states "A different VAT rate (5%, where we use 0%): AED +23,504.15", with a remainder of
  −23,496.65. Their paperwork shows the rate, but not that it's on the gold.
- **Should removing a lot have an Undo?** One click loses its weight, its purity and its answers for
  good, while clearing the whole parcel can be undone.
