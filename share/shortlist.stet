// The first few of something are named and the rest are only counted, since there may be thousands.

pub data Shortlist<T> { named: List<T> = [], unnamed: Int = 0 }

// `total` includes those that are named.
pub fn of<T>(take named: List<T>, total: Int) -> Shortlist<T> {
  Shortlist { unnamed: total - named.size, named }
}

pub fn Shortlist.total(self) -> Int { @named.size + @unnamed }
