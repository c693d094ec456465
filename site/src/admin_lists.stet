// Fetches what the admins' screens show. For anyone else that's refused, and this says so.
import calls
import ../../src/departments { ManagedDepartment }
import ../../src/people { Person }
import ./layout { Refused }

pub view AdminLists(screen: view(List<Person>, List<ManagedDepartment>)) {
  live asked_people = Server.people.list()
  live asked_departments = Server.departments.list()
  live failure = @asked_people.failure else @asked_departments.failure

  // These outlast the session, so that an open dialog is still there after signing in again.
  live everyone = calls.keep_previous(@asked_people)
  live all_departments = calls.keep_previous(@asked_departments)

  if @failure?.kind != :forbidden
      and @everyone.value is some(listed)
      and @all_departments.value is some(managed) {
    screen(listed, managed)
  } else if @failure is some(error) {
    <Refused error={error}/>
  } else {
    <main class="flow"><p class="muted">"Waiting for the server…"</p></main>
  }
}
