# Sweet peas. The genes are in map order.
gene Color C c
gene Pigment P p
gene Pollen L l

# These two are inherited separately 12% of the time. Color isn't linked to them.
link Pigment Pollen 12%

# The first rule that applies decides, so c/c masks Pigment.
trait flower white purple red
  if Color=c/c then white
  if Pigment=P/_ then purple
  otherwise red

trait pollen long round
  if Pollen=L/_ then long
  otherwise round
