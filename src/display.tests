import ./nexus/records { PresenceKind }

test headroom_text {
  Headroom { sales: :left(1234.5), transactions: :left(1) } => "1,234.50 of sales; 1 transaction"
  Headroom { sales: :left(0), transactions: :reached }      => "0.00 of sales; transaction limit reached"
  Headroom { sales: :reached, transactions: :left(0) }      => "sales limit reached; 0 transactions"
  Headroom { sales: :no_limit, transactions: :left(2) }     => "2 transactions"
  Headroom { sales: :no_limit, transactions: :no_limit }    => "no limit"
}

fn kind_text(kind: PresenceKind) -> Text {
  since = Date { year: 2026, month: 3, day: 1 }
  presence_text(PresenceTrigger { region: "North", kind, since, label: "Depot" })
}

test kind_text {
  :staff             => "staff (Depot) since 2026-03-01"
  :stock             => "stock (Depot) since 2026-03-01"
  :marketplace_stock => "stock held by a marketplace (Depot) since 2026-03-01"
}
