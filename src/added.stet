// What a route answers when it has added a row.
import json { Json }
import sql { Row }

pub data Added is Json, Row { id: Int }
