// A form's choice of one person, out of a few.
import avatar { Avatar }
import ../../src/shown { Person }

pub view PersonPicker(name: Literal, legend: Str, people: List<Person>) {
  <fieldset name={name}>
    <legend>{legend}</legend>
    <div class="chips">
      for person in people {
        <label class="partner">
          <input
            type="radio"
            name={name}
            aria-label={person.name}
            value={person.id}
            checked={people.size == 1}
            required
          />
          <Avatar name={person.name}/>
          {person.name}
        </label>
      }
    </div>
  </fieldset>
}
