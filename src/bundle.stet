// What an operator carries from one side to the other.
import json { Json }
import ./post { Post, Side }

pub data Bundle { from: Side, posts: List<Post> } where posts.all(post => post.id.side == from)

pub Bundle is Json
