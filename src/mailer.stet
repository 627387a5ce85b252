// How mail leaves the server.
import settings
import smtp
import server/config
import server/mail

pub type Mailer {
  pub readonly relay: mail.Relay,
  pub readonly sender: smtp.Address,
  pub readonly public_url: Url,  // where a mail tells its reader to find this service
}

// The server can't do its job without mail, so a missing setting stops it.
pub fn from_settings() -> Mailer {
  sender = smtp.Address.parse(Env.get("MAIL_FROM") else "")
    else fail config.invalid("MAIL_FROM", "it has to be an email address")
  public_url = settings.url("PUBLIC_URL") else fail config.invalid("PUBLIC_URL", "it isn't set")
  Mailer { relay: relay(), sender, public_url }
}

// Only a relay on this machine that needs no login is reached without TLS.
fn relay() -> mail.Relay {
  if settings.has("SMTP_LOGIN") { return mail.relay("SMTP").with_login_from_env("SMTP_LOGIN") }
  mail.relay_plain("SMTP") catch _ { mail.relay("SMTP") }
}

// Returns the address of one of this service's routes.
pub fn Mailer.link(self, path: Str) -> Text { "{Str(@public_url).trim_suffix("/")}{path}" }
