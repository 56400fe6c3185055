# Live Host Question Cards

A worker that boils a live shopping show's comments down to a few question cards. So far it reads
and checks a show file, such as demo/show.json.
