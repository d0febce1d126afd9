// The address where the team signs in. It leads each person on to their own work.
import ../../src/account
import ./layout { Heading, Layout }

view WorkScreen() at "/work" in Layout {
  live me = await Server.account.signed_in_as()

  <Heading title="Karibu, {@me.name}">{@me.role.label}</Heading>
}
