# Reviews

The bugs below have since been fixed, and the owner's answers to the questions are in README.md.

## 2027-01-09, at 44b08fc

I read the code and drove the built page in Chromium. About 1,300 drawn suppliers were interviewed
from a separate model in exact fractions, with one to five lots, every unit and set of terms,
rounded, cut and transposed totals, missing lines, and dollars on and off. Our total, the bridge's
sums and their total in dollars were right in all of them. By hand I tried the largest and smallest
figures, odd typing, double clicks, paging, two tabs, reloads, several clears and Undo, the email
link, print and a phone. Five lots took about a second at worst, and nothing panicked.

In each case below, ours is 1,000 g at 995, at 4,000 USD an ounce on the pure weight, with a rate of
3.6725 and nothing else. Each question is answered as it's asked. Unless the case says otherwise,
their lines are as ours, and the sum isn't there.

### Bugs

**1. A weight priced that's given in troy ounces drops the true explanation, and can misstate our own
figure to the supplier.** The supplier takes 31.1 g to the ounce, and prints the fine weight in
ounces: 995 g is 31.9936 oz t. The page asks for that line "in their unit", and offers troy ounces.

- **Input:** ours has the full troy ounce, and is AED 469,932.99. Their total is 469,985.53. The
  ounces read 31.9936, and the weight priced reads 31.9936 troy ounces.
- **Right:** "A shortened troy ounce", +52.54 with no remainder, still stands. It's what happened,
  it gives their total exactly, and it prints that very figure. README.md says that a true figure
  never drops what really happened. With the same weight given as 995.00 g, it's confirmed.
- **Seen:** it's dropped, beside "Weight priced 31.9936 oz t". The interview ends with "No
  combination explains the whole gap", a different weight priced On paper at +52.99, and a
  remainder of −0.45.

It's worse if we use 31.1 g too, under **How we work it out**.

- **Input:** ours is then AED 469,985.53, and the page shows our troy ounces as 31.9936. Their total
  is 470,235.53, the weight priced (in troy ounces) and the ounces read 31.9936, and the charges 250.
- **Right:** the weight agrees, and the charges are confirmed at +250.00 with no remainder, as they
  are if the weight is given in grams.
- **Seen:** the weight "differs", and the gap is called unexplained. The query states as a fact "A
  different weight priced (31.9936 oz t, where we use 31.99 oz t): AED +0.45", with a remainder of
  −0.45. We don't use 31.99, and our figure is the same as theirs.

**2. While the gap is unexplained, a total that's only rounded off is put to the supplier as a
mistake in their adding.**

- **Input:** ours is AED 469,932.99. Their total is 470,183.00, and the sum of the lines reads
  470,182.60.
- **Right:** no step, and an unexplained remainder of +250.01. README.md says that "a total that's
  only that sum rounded off isn't counted as a mix-up".
- **Seen:** the bridge has a step that's marked On paper, and the query states "A total that isn't
  the sum of its lines (470,183.00 written for AED 470,182.60): AED +0.40", with a remainder of
  +249.61. A sum of 470,182.99 gets that step too, for one fil, and loses it once charges of 250
  explain the rest.

### For the owner to decide

These follow README.md, but could hurt a user. The limits that you've already accepted are left out.

- **Should VAT on the charges alone be tried?** We have charges of 150 and no VAT. They add 5% on
  the charges only, so their total is 470,090.49, and the VAT rate reads 5. For that gap of 7.50, the
  query states "A different VAT rate (5%, where we use 0%): AED +23,504.15", with a remainder of
  −23,496.65. Their paperwork shows the rate, but not that it's on the gold.
- **Should removing a lot have an Undo?** One click loses its weight, its purity and its answers for
  good, while clearing the whole parcel can be undone.

## 2027-01-09, at 31bde11

This looked where the review above didn't, again in Chromium. Its two bugs aren't repeated here.

About 900 drawn suppliers were interviewed, with our own method varied too. Those in grams were
interviewed again with the same weights given in kilograms, which is where bug 1 shows. For 235 of
them I gave every line in two random orders, and the bridge and the query came out the same. By hand
I tried merged lots, every lot left out, differences that cancel, typing over an example, paging
while the list shrinks, a saved parcel that's cut short, odd names in the email link, and printing a
bridge of 17 steps. With five small or nearly equal lots, up to 697 possibilities stood, and no search
took over 0.4 seconds. Nothing panicked.

In each case below, the price is 4,000 USD an ounce on the pure weight, with a rate of 3.6725 and
nothing else. Each question is answered as it's asked. Unless the case says otherwise, their lines
are as ours, and the sum isn't there.

### Bugs

**1. If one office weighs in grams and the other in kilograms, and either rounds the pure weight,
the query can state differences that don't exist.** It tells the supplier, as a fact, that two equal
weights differ.

- **Input:** ours is 2.488 kg at 916, which is AED 1,076,362.87. Their total is 1,076,363.81. The
  gross weight reads 2,488.00 g, the weight priced 2,279.01 g, and the ounces 73.272.
- **Right:** one step of +0.94, for the rounded pure weight, as there is if ours is entered as
  2,488 g. The gross weights are exactly equal, and README.md says that paperwork "confirms which
  figures differ".
- **Seen:** the gross weight "agrees" among the answers, yet the confirmed bridge has a second step
  for it, On paper. The query states "A different gross weight (2,488.00 g, where we use 2.488 kg):
  AED 0.00".

It's worse if we put the price on "the pure weight after rounding", under **How we work it out**.

- **Input:** ours is 1,250 g at 995, which is AED 587,416.24. Their total is 587,534.32. The gross
  weight reads 1.250 kg, the weight priced 1.244 kg, and the ounces 39.996.
- **Right:** +118.08 for the weight priced, as it is if the gross weight is given as 1,250 g.
- **Seen:** it's confirmed that "The gap comes from the gross weight". The query's only step is "A
  different gross weight (1.250 kg, where we use 1,250.00 g): AED +118.08", and the true cause is
  never mentioned.

With that same method, a real difference gets the wrong amount, and a step that they never took.

- **Input:** ours is 1,243.57 g at 916, which is AED 537,995.35. Their total is 538,859.65. The gross
  weight reads 1.24557 kg, the weight priced 1.14094 kg, and the ounces 36.682. They round to 0.01 g,
  just as we do.
- **Right:** a different gross weight, +864.30, and nothing else, as it is if those are given in
  grams.
- **Seen:** three steps are confirmed. They're the gross weight at +892.64, "Pure weight to more
  places" at −27.34, and "Weight priced taken as printed" at −1.00.

**2. "They don't list this lot" switches the unit of the next weight that's asked for to grams.** A
clerk who types the figure and presses Enter, as she did for the lot before, records the wrong
weight.

- **Input:** ours is three lots in tolas: 50 at 999, 20 at 916 and 10 at 875, which is AED
  424,283.93. Their total is 323,613.63. Their invoice is in tolas, leaves out lot 2, and has charges
  of 250. Answer 4,000 for the price, 50.00 for lot 1, **They don't list this lot** for lot 2, and
  10.00 for lot 3. Never touch the unit.
- **Right:** the unit stays at tolas, as it was for lots 1 and 2, since nothing in the parcel or the
  answers is in grams. With tolas, it ends confirmed as lot 2 left out, −100,920.30, and charges,
  +250.00.
- **Seen:** the unit beside lot 3's answer has become grams, and 10.00 g is recorded. The true
  explanation is dropped, and the query states "A different gross weight in lot 3 (10.00 g, where we
  use 10.00 tola): AED −44,068.99". The weight priced is then asked for in grams too. If she goes on
  with 58.70 for that and 22.0125 ounces, the page says "Their paperwork confirms the explanation",
  with three false steps of up to +295,639.94.

### For the owner to decide

- **Should typing over an example clear its answers and names?** The page first opens on an example.
  Play it, and then type a real parcel over it without **New parcel**: 1,000 g at 995, at 4,000 with
  no premium, and their total 471,822.17. The made-up invoice and its notice go, but its answers stay
  On paper. The query thanks Creekside Metals for invoice CM-2041, and states "A different gross
  weight (2,478.60 g, where we use 1,000.00 g): AED +694,842.93".
- **Should a weight that's only converted and rounded be called different?** Ours is 1,000 g at 995.
  They print that as 32.151 troy ounces and price it so, for 469,936.70, with a weight priced and
  ounces of 31.990. The answer is marked "agrees", but the query states "A different gross weight
  (32.151 oz t, where we use 1,000.00 g): AED +3.71". The amount is right and it follows README.md,
  but it reads as a dispute over the scales.
