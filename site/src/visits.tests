// A page test's browser keeps no page that's been left. test/coming_back.py has one that does.
pub data OnlyVisit {}

pub OnlyVisit is Visits {
  fn join(self) {}
  fn drop_kept(self) {}
}
