{"edited":[["blank",{"recording":{"title":"Your own recording","frames":300,"windows":[{"id":1,"title":"Live chat","look":"chat","width":370,"height":232,"rows":[{"label":"You","value":"Can you confirm these?","is_private":false},{"label":"Phone","value":"+1 202 555 0147","is_private":true},{"label":"Country","value":"United States","is_private":false},{"label":"Address","value":"18 Alder Row, Fairview","is_private":true},{"label":"Customer","value":"Yes, that's me!","is_private":false}],"span":{"first":0,"last":299},"path":{"keys":[{"frame":0,"value":{"x":184,"y":48,"scroll":0}},{"frame":30,"value":{"x":300,"y":48,"scroll":0}}]}}]},"masks":[{"id":1,"name":"Phone patch","span":{"first":0,"last":299},"path":{"keys":[{"frame":0,"value":{"left":292,"top":124,"right":447,"bottom":156}},{"frame":7,"value":{"left":307,"top":124,"right":462,"bottom":156}},{"frame":25,"value":{"left":399,"top":124,"right":554,"bottom":156}},{"frame":30,"value":{"left":408,"top":124,"right":563,"bottom":156}}]}},{"id":2,"name":"Address patch","span":{"first":0,"last":299},"path":{"keys":[{"frame":0,"value":{"left":292,"top":196,"right":510,"bottom":228}},{"frame":7,"value":{"left":307,"top":196,"right":525,"bottom":228}},{"frame":25,"value":{"left":399,"top":196,"right":617,"bottom":228}},{"frame":30,"value":{"left":408,"top":196,"right":626,"bottom":228}}]}}]}]]}
