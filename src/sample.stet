// A made-up shopping app, partway through its launches, for trying the board out.
import ../share/board { Area, Name }

pub table SampleScreen | title: Name        | area: Area {
  phone_number         | "Phone number"     | "Sign-up"
  otp                  | "OTP check"        | "Sign-up"
  home                 | "Home"             | "Discovery"
  search               | "Search"           | "Discovery"
  results              | "Search results"   | "Discovery"
  product              | "Product page"     | "Discovery"
  reviews              | "Reviews"          | "Discovery"
  offers               | "Festival offers"  | "Discovery"
  cart                 | "Cart"             | "Checkout"
  address              | "Delivery address" | "Checkout"
  payment              | "Payment options"  | "Checkout"
  upi                  | "UPI payment"      | "Checkout"
  placed               | "Order placed"     | "Checkout"
  orders               | "My orders"        | "After the sale"
  tracking             | "Track order"      | "After the sale"
  returns              | "Return request"   | "After the sale"
  refund               | "Refund status"    | "After the sale"
  help                 | "Help chat"        | "After the sale"
}

pub const journeys: List<(Name, List<SampleScreen>)> = [
  (
    "Search and pay by UPI",
    [:home, :search, :results, :product, :cart, :address, :payment, :upi, :placed],
  ),
  ("Buy with cash on delivery", [:home, :product, :cart, :address, :payment, :placed]),
  ("Use a festival offer", [:home, :offers, :product, :cart, :payment, :upi, :placed]),
  ("Compare before buying", [:search, :results, :product, :reviews, :results, :product, :cart]),
  ("Sign up", [:phone_number, :otp, :home]),
  ("Track an order", [:home, :orders, :tracking]),
  ("Return for a refund", [:home, :orders, :returns, :refund]),
  ("Ask about a late order", [:orders, :tracking, :help]),
]

pub data SampleLanguage {
  name: Name,
  ready: List<SampleScreen>,
  fallback: Name? = none,
  days_to_launch: Int? = none,
}

// Each comes after its fallback.
pub const languages: List<SampleLanguage> = [
  SampleLanguage { name: "Hindi", ready: all_but([]), days_to_launch: -45 },
  SampleLanguage {
    name: "Marathi",
    ready: all_but([:payment, :reviews, :returns, :refund, :help]),
    fallback: "Hindi",
    days_to_launch: 12,
  },
  SampleLanguage { name: "Tamil", ready: all_but([:upi, :otp, :refund]), days_to_launch: 26 },
  SampleLanguage {
    name: "Bengali",
    ready: all_but([:otp, :offers, :reviews, :address, :upi, :tracking, :refund, :help]),
    days_to_launch: 54,
  },
  SampleLanguage {
    name: "Konkani",
    ready: [:phone_number, :otp, :home, :search, :product, :cart, :placed, :orders],
    fallback: "Marathi",
    days_to_launch: 96,
  },
  SampleLanguage { name: "Odia", ready: [] },
]

fn all_but(missing: [SampleScreen]) -> List<SampleScreen> {
  SampleScreen.all.filter(screen => not missing.has(screen))
}
