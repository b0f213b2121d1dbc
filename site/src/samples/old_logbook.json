{"entries":[{"run":{"bird":"ruby","tuning":{"spring":40,"weight":3,"gap":8},"finish":"bare","from":0,"is_shared":false,"ending":{"completed":{"hundredths":973,"pecks":55,"place":2}}},"count":1},{"run":{"bird":"pip","tuning":{"spring":40,"weight":3,"gap":8},"finish":"waxed","from":0,"is_shared":false,"ending":{"completed":{"hundredths":646,"pecks":36,"place":1}}},"count":1},{"run":{"bird":"bruno","tuning":{"spring":25,"weight":6,"gap":6},"finish":"bare","from":0,"is_shared":false,"ending":{"completed":{"hundredths":1500,"pecks":68,"place":4}}},"count":1},{"run":{"bird":"pip","tuning":{"spring":85,"weight":1,"gap":9},"finish":"bare","from":0,"is_shared":false,"ending":{"completed":{"hundredths":907,"pecks":68,"place":3}}},"count":1},{"run":{"bird":"ziggy","tuning":{"spring":40,"weight":6,"gap":13},"finish":"bare","from":0,"is_shared":false,"ending":{"completed":{"hundredths":719,"pecks":39,"place":2}}},"count":1},{"run":{"bird":"dash","tuning":{"spring":45,"weight":0,"gap":10},"finish":"bare","from":0,"is_shared":false,"ending":{"completed":{"hundredths":547,"pecks":32,"place":1}}},"count":1}],"records":[["bare",{"bird":"dash","tuning":{"spring":45,"weight":0,"gap":10},"finish":"bare","from":0,"is_shared":false,"ending":{"completed":{"hundredths":547,"pecks":32,"place":1}}}],["waxed",{"bird":"pip","tuning":{"spring":40,"weight":3,"gap":8},"finish":"waxed","from":0,"is_shared":false,"ending":{"completed":{"hundredths":646,"pecks":36,"place":1}}}]]}