// A level's role, which looks the same wherever it's shown.
import ../roles { Role }
import ./wording { role_text }

pub view RoleBadge(role: Role) {
  <span class="role badge" class.success={role is :teaches(_)} class.warning={role == :too_soon}>
    {role_text(role)}
  </span>
}
