// Who may join. Whoever runs the service decides, by the setting JOIN_CODE.
import settings
import sha256

// With no code, it's open to anyone.
pub type Door { code: settings.Secret? }

pub fn Door.from_settings() -> Door {
  // `settings.secret` takes an empty variable for an unset one, which would leave the door open.
  code = Env.get("JOIN_CODE") else return Door { code: none }
  if code.char_count() < 12 {
    fail settings.invalid("JOIN_CODE", "must have at least 12 characters")
  }

  Door { code: settings.Secret.of(code) }
}

pub fn Door.admits(self, sent: Text?) -> Bool {
  claim result == (@code is none or (@code is some(code) and sent == some(Text(code.expose()))))

  code = @code else return true
  sent is some(text) and sha256.constant_time_eq(code.expose(), text)
}
