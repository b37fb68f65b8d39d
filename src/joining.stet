// Who may create an account without an invitation. Every member can read the whole dictionary, so
// a stranger mustn't be able to.
import calls
import email { Email }
import ./mail_settings

pub fn check_may_join(address: Str) {
  if Env.get("COMPANY_DOMAIN") is some(domain) {
    if is_at(address, domain) { return }
    fail calls.invalid("Use your @{domain} address, or ask an admin to invite you.", field: "email")
  }

  // While mail is only printed, nobody gets a code except from whoever is running the server.
  if not mail_settings.prints_mail() { fail calls.forbidden("Ask an admin to invite you.") }
}

fn is_at(address: Str, domain: Str) -> Bool {
  Email.read(address.trim()) is some(parsed) and parsed.domain.equals_no_case_ascii(domain)
}

expect is_at("Ann@Acme.com", "acme.com")

test "an address that only resembles the company's doesn't count" {
  address =
    each("ann@notacme.com", "ann@acme.com.evil.org", "acme.com@evil.org", "a@evil.org@acme.com", "")
  expect not is_at(address, "acme.com")
}
