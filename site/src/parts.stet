// Small views that several screens draw.
import avatar { Avatar }

pub view Who(name: Str, detail: Str) {
  <div class="who">
    <Avatar name={name}/>
    <div>
      <b>{name}</b>
      if not detail.is_empty() { <small>{detail}</small> }
    </div>
  </div>
}
