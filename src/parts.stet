// How the work on a train is shared among cores. No answer depends on it.

pub type PartCount = Int where 1 <= it <= 64

// Starting threads costs more than they'd save on a shorter train.
const least_shared = 200_000

// More parts would do more work twice, and each has its own scratch space.
pub fn count_for(train_size: Size) -> PartCount {
  if train_size < least_shared { 1 } else { 4 }
}

pub fn size_of_each(total: Size, part_count: Int) -> Size { max(total.ceil_div(part_count), 1) }
