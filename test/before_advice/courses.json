{"items":[{"night":"2027-03-01","due_at":"2027-03-02T00:00:00.000Z","course":{"route":[{"x":5000,"y":4000},{"x":4000,"y":8000},{"x":4000,"y":29000},{"x":12000,"y":29000},{"x":15000,"y":30000},{"x":19000,"y":29000},{"x":47000,"y":29000},{"x":47000,"y":4000},{"x":16200,"y":4000},{"x":16200,"y":16200},{"x":24000,"y":16200},{"x":31000,"y":15000}],"barriers":[{"from":{"x":27000,"y":8000},"to":{"x":28200,"y":8000}},{"from":{"x":42000,"y":17000},"to":{"x":42000,"y":18800}}]},"measurement":{"qualifies":false,"over_cm":-5816,"turns":7,"line":{"total_cm":139184,"sections":[{"from":{"x":5000,"y":4000},"to":{"x":4970,"y":7970},"cm":3970},{"from":{"x":4970,"y":7970},"to":{"x":4970,"y":28030},"cm":20060},{"from":{"x":4970,"y":28030},"to":{"x":15000,"y":30000},"cm":10221},{"from":{"x":15000,"y":30000},"to":{"x":46030,"y":28030},"cm":31093},{"from":{"x":46030,"y":28030},"to":{"x":47000,"y":4000},"cm":24049},{"from":{"x":47000,"y":4000},"to":{"x":46030,"y":28030},"cm":24050},{"from":{"x":46030,"y":28030},"to":{"x":33570,"y":28030},"cm":12460},{"from":{"x":33570,"y":28030},"to":{"x":31000,"y":15000},"cm":13281}]},"route_cm":143729,"shortcuts":[{"saves_cm":4545,"streets":["Mill Road","North Parade","Chapel Hill","Market Square"],"line":[{"x":47000,"y":4000},{"x":46030,"y":28030},{"x":33570,"y":28030},{"x":31000,"y":15000}]}]}}]}