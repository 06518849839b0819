# A map of the search

The search decides which rooms or vans to release, and where everyone goes. It knows nothing of names
or dates. [regroup.stet](../regroup.stet) poses one puzzle for the rooms and one for the vans, calls
`search.find_plan` on each, and checks the answers against the rules.

## Who asks whom

Each module asks those that are indented below it.

    zero_bill                 Gives up needless savings, if discounts on guests pay the whole bill
      search                  Improves on the bookings, a few spaces at a time
        seating               Tracks who is where, and repacks those few spaces
        cheapest              Tries every cheaper choice of spaces, to reach the lowest bill
          choices             Lists those choices
          allotment           Divides a choice of spaces among the groups
            capacity_table    Rules out the choices that hold too few people
            group             Fits one group in its spaces, a party at a time
              family_sizes    Rules out a fit by the families' sizes alone
              space_by_space  Fills a space at a time, if the fit is still undecided
              repair          Moves and swaps from the bookings, as a last resort

Two more calls cut across that. `search` asks `allotment` itself when it can't find everyone a place,
and `space_by_space` also asks `family_sizes`. `puzzle` has the question that they all work on, and
`effort` limits their work.

`seating` and `repair` may miss a plan, so their failures show nothing. A trip is only called
impossible by `allotment`, and a plan the cheapest by `cheapest`. Those two say that they don't know
if the effort runs out first.

## Words

| Word | Meaning |
|-|-|
| space | A room or a van that no earlier round released |
| party | People who move as one, which is a family or a single guest |
| group | Parties who may share a space, such as all those with one label |
| clique | Parties who are all kept apart from each other |
| class | Spaces that can stand in for each other, since they have one capacity |
| supply | How many spaces of each class may be used |
| slot | A space's position among those that one group was given |

## Where the effort goes

`--effort` isn't a total. The rooms and the vans each get it in full, and so does each stage of
`find_plan`, so that a hard stage can't starve the next. `search` and `seating` count their steps up
toward it. The modules from `cheapest` down spend an `Effort`, and lend a part of it to the next, so
that one hard question can't hold up the easy ones.

| This | Lends |
|-|-|
| `cheapest` | An allowance to each choice, which grows as choices go undecided |
| `allotment` | An amount to each fit, which grows with the group's size and as fits go undecided |
| `group` | A quarter to its own search, a quarter to `space_by_space` and the rest to `repair` |
| `space_by_space` | Half to filling from the smallest space, and the rest from the largest |
