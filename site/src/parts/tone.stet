// The color of money, by where it goes. Each is a class in style.css.
import ../rules/entries { Kind }
import ../rules/settlement { Step }

pub table of_kind(kind: Kind) -> Literal {
  :debts => "for-debts"
  :gifts => "for-gifts"
}

pub fn of_step(step: Step) -> Literal {
  match step {
    :pay(_, payout) => of_kind(payout.class.kind)
    :apportion(_) | :divide(_, _) => "for-family"
    :gather | :finish => "for-estate"
  }
}
